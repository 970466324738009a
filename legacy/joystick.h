/* The older joystick module: it centers readings and applies one speed curve. */
#ifndef JOYSTICK_H
#define JOYSTICK_H

#include <stdint.h>

/* Steps from the center, -31 to 31. As on a screen, x grows rightward and y downward. */
struct joystick_position { int8_t x, y; };

/* Pixels a second. */
struct joystick_velocity { int16_t x, y; };

/* Centers the two 8-bit readings. A stick that's let go reads 128 on both. */
struct joystick_position joystick_center(uint8_t raw_x, uint8_t raw_y);

/* The speed depends only on how far the stick is from the center, whatever the direction. */
struct joystick_velocity joystick_curve(struct joystick_position position);

#endif
