# Phone Menu Engine
A TCP server that runs a carrier's keypad menus from a call flow.
