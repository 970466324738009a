// The glue between old_module.stet and the older module, which knows nothing of Stet.
// files: legacy
// cc: -Ilegacy legacy/joystick.c
#include <signal.h>

#include "joystick.h"
#include "stet.h"

static Position old_module_center(Reading reading) {
  struct joystick_position position = joystick_center(reading.x, reading.y);
  return (Position){.x = position.x, .y = position.y};
}

static Velocity old_module_curve(Position position) {
  struct joystick_velocity velocity =
      joystick_curve((struct joystick_position){(int8_t)position.x, (int8_t)position.y});
  return (Velocity){.x = velocity.x, .y = velocity.y};
}

static VelocityList old_module_curve_each(PositionList positions) {
  VelocityList velocities = {0};
  for (size_t at = 0; at < positions.size; at++) {
    stet_push(&velocities, old_module_curve(positions.data[at]));
  }
  return velocities;
}

static void old_module_ignore_ctrl_z(void) { signal(SIGTSTP, SIG_IGN); }
