# How Deep the Thaw Went
A server that tracks the frozen and thawed ground around strings of buried thermometers.
