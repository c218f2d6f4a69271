# Town on the Underside

Two teams build on opposite faces of one floating island, where each tower raised on one side sinks
a pit in the other. This is the server, which players reach with any line-by-line TCP client.
