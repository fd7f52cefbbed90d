# Elevator Rules League

An HTTP service where building engineers submit dispatch rules for the same bank of elevators.
