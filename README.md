# Mending a logger's clock

A TCP server that corrects the timestamps on a field logger's records, from the satellite fixes among them.
