# gauges

Runs a detector's interactive console in a smaller window, below rows that are kept for gauges.

    gauges CONSOLE [ARGUMENT...]
