/* The game's end of retune's pipe. Any thread may call it. */
#ifndef _GNU_SOURCE
#define _GNU_SOURCE
#endif
#include "tune.h"

#ifndef TUNE_DISABLED
#include <dirent.h>
#include <errno.h>
#include <fcntl.h>
#include <locale.h>
#include <poll.h>
#include <pthread.h>
#include <search.h>
#include <stdbool.h>
#include <stdio.h>
#include <stdlib.h>
#include <string.h>
#include <sys/file.h>
#include <sys/mman.h>
#include <sys/stat.h>
#include <unistd.h>

struct setting {
  const char *name;
  int as_int;
  float as_float;
};

enum { read_size = 65536 };
enum { lowest_fd = 10 }; /* A shell that's on the way may use those below. */

static pthread_mutex_t lock = PTHREAD_MUTEX_INITIALIZER;
static void *settings; /* a tsearch tree */
static bool has_started;
static int pipe_fd = -1;

/* A file in memory with all that has come down the pipe, for a program that takes the game's place.
   Both stay open across exec, and the file's name has the pipe's number. */
static int journal_fd = -1;
static loff_t journal_size, journal_read;

static void *checked(void *allocation) {
  if (!allocation) abort();
  return allocation;
}

static int checked_fd(int fd) {
  if (fd < 0) abort();
  return fd;
}

static int by_name(const void *a, const void *b) {
  return strcmp(((const struct setting *)a)->name, ((const struct setting *)b)->name);
}

static struct setting *find(const char *name) {
  struct setting key = {name, 0, 0};
  void *node = tfind(&key, &settings, by_name);
  return node ? *(struct setting **)node : NULL;
}

static void set(const char *name, const char *value) {
  struct setting *setting = find(name);
  if (!setting) {
    setting = (struct setting *)checked(malloc(sizeof *setting));
    setting->name = (const char *)checked(strdup(name));
    checked(tsearch(setting, &settings, by_name));
  }
  setting->as_int = (int)strtol(value, NULL, 10);
  setting->as_float = strtof(value, NULL);
}

static void apply(char *lines) {
  /* The game's own locale may write a decimal point as a comma. */
  locale_t plain = (locale_t)checked(newlocale(LC_ALL_MASK, "C", (locale_t)0));
  locale_t own = uselocale(plain);

  char *rest;
  for (char *line = strtok_r(lines, "\n", &rest); line; line = strtok_r(NULL, "\n", &rest)) {
    char *space = strchr(line, ' ');
    if (!space) abort(); /* Something else in the game has read from the pipe. */
    *space = '\0';
    set(line, space + 1);
  }

  uselocale(own);
  freelocale(plain);
}

/* A batch ends with an empty line, which may be all that it has. */
static bool ends_batch(const char *text, size_t size) {
  return size > 0 && text[size - 1] == '\n' && (size == 1 || text[size - 2] == '\n');
}

/* Bytes go from the pipe to the journal in one call, so another thread's exec can't lose any. */
static ssize_t read_more(char *into) {
  if (journal_read == journal_size) {
    ssize_t moved = splice(pipe_fd, NULL, journal_fd, &journal_size, read_size, 0);
    if (moved <= 0) return moved;
  }

  ssize_t count = pread(journal_fd, into, read_size, journal_read);
  if (count > 0) journal_read += count;
  return count;
}

/* Reads up to the end of a batch, so that the values of one save take effect together. */
static void receive(void) {
  char *text = NULL;
  size_t size = 0;
  while (!ends_batch(text, size)) {
    text = (char *)checked(realloc(text, size + read_size + 1));
    ssize_t count = read_more(text + size);
    if (count < 0 && errno == EINTR) continue;
    if (count <= 0) { /* The watcher has gone. */
      pipe_fd = -1;
      free(text);
      return;
    }
    size += (size_t)count;
  }

  text[size] = '\0';
  apply(text);
  free(text);
}

static void receive_pending(void) {
  struct pollfd input = {pipe_fd, POLLIN, 0};
  while (pipe_fd >= 0 && (journal_read < journal_size || poll(&input, 1, 0) > 0)) receive();
}

/* This doesn't go by the environment, since a program may be given another. */
static bool find_inherited_journal(void) {
  DIR *fds = opendir("/proc/self/fd");
  if (!fds) return false;
  for (struct dirent *fd; journal_fd < 0 && (fd = readdir(fds));) {
    char target[64] = {0};
    if (readlinkat(dirfd(fds), fd->d_name, target, sizeof target - 1) < 0) continue;
    if (sscanf(target, "/memfd:retune-journal-%d", &pipe_fd) == 1) journal_fd = atoi(fd->d_name);
  }
  closedir(fds);
  return journal_fd >= 0;
}

/* Leaves /dev/null in the pipe's place, or any program that the game starts could read from it. */
static void move_pipe(int given) {
  struct stat status;
  if (fstat(given, &status) != 0 || !S_ISFIFO(status.st_mode)) return;
  pipe_fd = checked_fd(fcntl(given, F_DUPFD, lowest_fd));
  int empty = checked_fd(open("/dev/null", O_RDONLY));
  checked_fd(dup2(empty, given));
  close(empty);

  char name[64];
  snprintf(name, sizeof name, "retune-journal-%d", pipe_fd);
  int journal = checked_fd(memfd_create(name, 0));
  journal_fd = checked_fd(fcntl(journal, F_DUPFD, lowest_fd));
  close(journal);
}

static void take_lock(void) { pthread_mutex_lock(&lock); }
static void release_lock(void) { pthread_mutex_unlock(&lock); }

static void set_up(void) {
  /* A child would wait forever for a lock that another thread held as it was forked. */
  pthread_atfork(take_lock, release_lock, release_lock);

  const char *given = getenv("RETUNE_FD");
  if (!find_inherited_journal() && given) move_pipe(atoi(given));
  unsetenv("RETUNE_FD");
}

/* This runs before main, since the game may start other programs before it reads a mark. */
__attribute__((constructor(101))) static void set_up_once(void) {
  static pthread_once_t once = PTHREAD_ONCE_INIT;
  pthread_once(&once, set_up);
}

/* Every process that has the pipe shares its owner and its flags, which otherwise mean nothing here.
   The owner is the game. O_APPEND says that there has been one, even after it has ended. */
static bool is_game(void) { return pipe_fd >= 0 && fcntl(pipe_fd, F_GETOWN) == getpid(); }

static void become_game_if_first(void) {
  /* A lock would be shared too, unless the pipe is opened anew. Whoever holds it came first. */
  char path[64];
  snprintf(path, sizeof path, "/proc/self/fd/%d", pipe_fd);
  int own = open(path, O_RDONLY | O_NONBLOCK | O_CLOEXEC);
  bool is_beaten = own >= 0 && flock(own, LOCK_EX | LOCK_NB) != 0 && errno == EWOULDBLOCK;

  int flags = fcntl(pipe_fd, F_GETFL);
  if (!is_beaten && !(flags & O_APPEND)) {
    fcntl(pipe_fd, F_SETOWN, getpid());
    fcntl(pipe_fd, F_SETFL, flags | O_APPEND);
  }
  if (own >= 0) close(own);
}

/* Waits for the first batch, so that even a number that's only read at startup has been replayed. */
static void start_once(void) {
  if (has_started) return;
  has_started = true;

  set_up_once();
  if (pipe_fd >= 0) become_game_if_first();
  if (!is_game()) return;
  journal_size = lseek(journal_fd, 0, SEEK_END);
  receive();
  receive_pending();
}

void tune_poll(void) {
  pthread_mutex_lock(&lock);
  start_once();
  if (is_game()) receive_pending();
  pthread_mutex_unlock(&lock);
}

const char *tune_plain_name(const char *spelling, const char *name) {
  size_t size = strlen(name);
  bool is_plain =
      strlen(spelling) == size + 2 && spelling[0] == '"' && memcmp(spelling + 1, name, size) == 0;
  return is_plain ? name : "";
}

int tune_int(const char *name, int compiled) {
  pthread_mutex_lock(&lock);
  start_once();
  struct setting *setting = find(name);
  int value = setting ? setting->as_int : compiled;
  pthread_mutex_unlock(&lock);
  return value;
}

float tune_float(const char *name, float compiled) {
  pthread_mutex_lock(&lock);
  start_once();
  struct setting *setting = find(name);
  float value = setting ? setting->as_float : compiled;
  pthread_mutex_unlock(&lock);
  return value;
}
#endif
