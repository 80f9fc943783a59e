/* The game's end of retune's pipe. Any thread may call it. */
#define _POSIX_C_SOURCE 200809L
#include "tune.h"

#ifndef TUNE_DISABLED
#include <errno.h>
#include <locale.h>
#include <poll.h>
#include <pthread.h>
#include <search.h>
#include <stdbool.h>
#include <stdlib.h>
#include <string.h>
#include <unistd.h>

struct setting {
  const char *name;
  int as_int;
  float as_float;
};

enum { read_size = 65536 };

static pthread_mutex_t lock = PTHREAD_MUTEX_INITIALIZER;
static void *settings; /* a tsearch tree */
static bool has_started;
static int pipe_fd = -1;

static void *checked(void *allocation) {
  if (!allocation) abort();
  return allocation;
}

static int by_name(const void *a, const void *b) {
  return strcmp(((const struct setting *)a)->name, ((const struct setting *)b)->name);
}

static struct setting *find(const char *name) {
  struct setting key = {name, 0, 0};
  void *node = tfind(&key, &settings, by_name);
  return node ? *(struct setting **)node : NULL;
}

static void set(const char *name, const char *value) {
  struct setting *setting = find(name);
  if (!setting) {
    setting = (struct setting *)checked(malloc(sizeof *setting));
    setting->name = (const char *)checked(strdup(name));
    checked(tsearch(setting, &settings, by_name));
  }
  setting->as_int = (int)strtol(value, NULL, 10);
  setting->as_float = strtof(value, NULL);
}

static void apply(char *lines) {
  /* The game's own locale may write a decimal point as a comma. */
  locale_t plain = (locale_t)checked(newlocale(LC_ALL_MASK, "C", (locale_t)0));
  locale_t own = uselocale(plain);

  char *rest;
  for (char *line = strtok_r(lines, "\n", &rest); line; line = strtok_r(NULL, "\n", &rest)) {
    char *space = strchr(line, ' ');
    if (!space) abort(); /* Something else in the game has read from the pipe. */
    *space = '\0';
    set(line, space + 1);
  }

  uselocale(own);
  freelocale(plain);
}

/* A batch ends with an empty line, which may be all that it has. */
static bool ends_batch(const char *text, size_t size) {
  return size > 0 && text[size - 1] == '\n' && (size == 1 || text[size - 2] == '\n');
}

/* Reads up to the end of a batch, so that the values of one save take effect together. */
static void receive(void) {
  char *text = NULL;
  size_t size = 0;
  while (!ends_batch(text, size)) {
    text = (char *)checked(realloc(text, size + read_size + 1));
    ssize_t count = read(pipe_fd, text + size, read_size);
    if (count < 0 && errno == EINTR) continue;
    if (count <= 0) { /* The watcher has gone. */
      pipe_fd = -1;
      free(text);
      return;
    }
    size += (size_t)count;
  }

  text[size] = '\0';
  apply(text);
  free(text);
}

/* Waits for the first batch, so that even a number that's only read at startup has been replayed. */
static void start_once(void) {
  if (has_started) return;
  has_started = true;

  const char *fd = getenv("RETUNE_FD");
  if (!fd) return;
  pipe_fd = atoi(fd);
  receive();
}

void tune_poll(void) {
  pthread_mutex_lock(&lock);
  start_once();
  struct pollfd input = {pipe_fd, POLLIN, 0};
  while (pipe_fd >= 0 && poll(&input, 1, 0) > 0) receive();
  pthread_mutex_unlock(&lock);
}

const char *tune_plain_name(const char *spelling, const char *name) {
  size_t size = strlen(name);
  bool is_plain =
      strlen(spelling) == size + 2 && spelling[0] == '"' && memcmp(spelling + 1, name, size) == 0;
  return is_plain ? name : "";
}

int tune_int(const char *name, int compiled) {
  pthread_mutex_lock(&lock);
  start_once();
  struct setting *setting = find(name);
  int value = setting ? setting->as_int : compiled;
  pthread_mutex_unlock(&lock);
  return value;
}

float tune_float(const char *name, float compiled) {
  pthread_mutex_lock(&lock);
  start_once();
  struct setting *setting = find(name);
  float value = setting ? setting->as_float : compiled;
  pthread_mutex_unlock(&lock);
  return value;
}
#endif
