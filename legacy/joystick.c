#include "joystick.h"

enum {
  NEUTRAL = 128,
  COUNTS_PER_STEP = 4,
  RIM = 31,
  FULL_SPEED = 600,

  /* Distances are in sixteenths of a step, since the stick's processor has no floats. */
  FINE = 16,
  DEAD_ZONE = 2 * FINE,
  FULL_TRAVEL = RIM * FINE - DEAD_ZONE,
  SOFT_START = 11 * FINE,
};

static int8_t center_axis(uint8_t raw) {
  int steps = (raw - NEUTRAL) / COUNTS_PER_STEP;

  /* A reading of 0 is one step farther out than 255 is. */
  return (int8_t)(steps < -RIM ? -RIM : steps);
}

struct joystick_position joystick_center(uint8_t raw_x, uint8_t raw_y) {
  return (struct joystick_position){center_axis(raw_x), center_axis(raw_y)};
}

static int32_t root_rounded_up(int32_t square) {
  int32_t root = 0;
  while (root * root < square) root++;
  return root;
}

struct joystick_velocity joystick_curve(struct joystick_position position) {
  int32_t x = position.x * FINE, y = position.y * FINE;
  int32_t distance = root_rounded_up(x * x + y * y);
  if (distance <= DEAD_ZONE) return (struct joystick_velocity){0, 0};

  int32_t travel = distance - DEAD_ZONE;
  if (travel > FULL_TRAVEL) travel = FULL_TRAVEL;

  int32_t speed = FULL_SPEED * travel * (travel + SOFT_START)
                  / ((int32_t)FULL_TRAVEL * (FULL_TRAVEL + SOFT_START));
  return (struct joystick_velocity){(int16_t)(speed * x / distance), (int16_t)(speed * y / distance)};
}
