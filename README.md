# Finding each dinner a courier

A dispatch server for a delivery company. Gateways connect over TCP, and exchange one JSON object
per line.
