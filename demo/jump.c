/* A tiny game to tune. It draws the player's jump again whenever a number changes it. */
#include <stdio.h>
#include <string.h>
#include <unistd.h>
#include "../client/tune.h"

enum { rows = 10, columns = 60 };

static void draw(char screen[rows][columns]) {
  float height = TUNE_FLOAT("jump.height", 4.5);
  int length = TUNE_INT("jump.length", 30);

  memset(screen, ' ', rows * columns);
  for (int x = 0; x < columns; x++) {
    float progress = x < length ? (float)x / length : 1;
    float y = 4 * height * progress * (1 - progress) + 0.5f;
    if (y >= 0 && y < rows) screen[rows - 1 - (int)y][x] = x <= length ? 'o' : '_';
  }
}

int main(void) {
  char screen[rows][columns], shown[rows][columns] = {{0}};
  for (;;) {
    tune_poll();
    draw(screen);
    if (memcmp(screen, shown, sizeof screen) != 0) {
      for (int row = 0; row < rows; row++) printf("%.*s\n", columns, screen[row]);
      fflush(stdout);
      memcpy(shown, screen, sizeof screen);
    }
    usleep(16000);
  }
}
