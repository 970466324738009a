# A Joystick That Fits

`joyfit` fits a pointer joystick's response to its user's reach. legacy/ has the older C module.
