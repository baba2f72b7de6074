// The state that all connections share. Each call runs without interruption, so of two requests
// that race, one simply comes first.
//
// The state is edited in place, where a panic would end the process, so none may happen here.
must only panic explicitly

import ./dispatch { Dispatch }
import ./protocol { Message, Request }

pub shared port Hub = State { handle }

pub type State { dispatch: Dispatch = Dispatch() }

pub fn new() -> State { State {} }

// Carries out a request, and returns its reply if it has one.
fn State.handle(edit self, request: Request) -> Message? {
  match request {
    :available(sighting) => {
      @dispatch.add_courier(sighting)
      none
    }
    :status => :status(@dispatch.status())
  }
}
