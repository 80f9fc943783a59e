/* The game's end of retune's pipe. Any thread may call it.

   retune sends batches of "NAME VALUE" lines, each ended by an empty line, down the descriptor that
   RETUNE_FD names. Every process that the game starts inherits that pipe, but just one may read it,
   and its values have to outlast an exec. This is how that works, from start to end.

   1. Securing the pipe, before main (secure_pipe). The first program with this client moves the pipe
      to another descriptor and leaves /dev/null in its place, so that a program without the client
      can't read it by accident. It also makes the journal, which is a file in memory. Both stay open
      across fork and exec. A later program can't go by the environment, since it may be given
      another. So it looks among its descriptors for the journal's name, which ends in the pipe's
      number.

   2. Choosing the game, at a process's first mark or poll (become_game_if_first). The first process
      to get there is the game. That's recorded on the pipe itself, in two settings that all who have
      inherited it share, and that otherwise mean nothing for a pipe that's only read:
      - Its owner (F_SETOWN) is the game's process id. An exec keeps that id and a fork gets another,
        so a program that takes the game's place is the game, and a child isn't.
      - O_APPEND says that a game has been chosen. The owner alone can't, since it reads as 0 once
        that process has ended.
      Testing and setting those takes several calls, so processes that get there together are kept
      apart by flock. One that finds the lock taken has lost, and doesn't wait.

   3. Receiving, in the game alone (receive). All that comes down the pipe is moved to the journal,
      and read from there. At its first mark or poll, the game reads the journal from its start, which
      gives a program that has taken the game's place every value so far. It waits for the first batch
      if that hasn't come. After that, tune_poll applies the batches that have arrived.

   Any other process never reads or waits. Its marks give what it had when it was forked, or else
   their compiled values. So do all marks when retune isn't there. */
#ifndef _GNU_SOURCE
#define _GNU_SOURCE
#endif
#include "tune.h"

#ifndef TUNE_DISABLED
#include <dirent.h>
#include <errno.h>
#include <fcntl.h>
#include <locale.h>
#include <poll.h>
#include <pthread.h>
#include <search.h>
#include <stdbool.h>
#include <stdio.h>
#include <stdlib.h>
#include <string.h>
#include <sys/file.h>
#include <sys/mman.h>
#include <sys/stat.h>
#include <unistd.h>

/* The pipe doesn't say which type a mark has, so a value is kept as both. */
struct value {
  int as_int;
  float as_float;
};

struct setting {
  const char *name;
  struct value value;
};

enum { read_size = 65536 };
enum { lowest_fd = 10 }; /* A shell that's on the way may use those below. */

static pthread_mutex_t lock = PTHREAD_MUTEX_INITIALIZER;
static void *settings; /* a tsearch tree */
static bool has_been_called; /* by a mark or a poll, in this program */
static int pipe_fd = -1;
static int journal_fd = -1;
static loff_t journal_size, journal_read;

static void *checked(void *allocation) {
  if (!allocation) abort();
  return allocation;
}

static int checked_fd(int fd) {
  if (fd < 0) abort();
  return fd;
}

static int by_name(const void *a, const void *b) {
  return strcmp(((const struct setting *)a)->name, ((const struct setting *)b)->name);
}

static struct setting *find(const char *name) {
  struct setting key = {name, {0, 0}};
  void *node = tfind(&key, &settings, by_name);
  return node ? *(struct setting **)node : NULL;
}

static void set(const char *name, const char *value) {
  struct setting *setting = find(name);
  if (!setting) {
    setting = (struct setting *)checked(malloc(sizeof *setting));
    setting->name = (const char *)checked(strdup(name));
    checked(tsearch(setting, &settings, by_name));
  }
  setting->value.as_int = (int)strtol(value, NULL, 10);
  setting->value.as_float = strtof(value, NULL);
}

static void apply(char *lines) {
  /* The game's own locale may write a decimal point as a comma. */
  locale_t plain = (locale_t)checked(newlocale(LC_ALL_MASK, "C", (locale_t)0));
  locale_t own = uselocale(plain);

  char *rest;
  for (char *line = strtok_r(lines, "\n", &rest); line; line = strtok_r(NULL, "\n", &rest)) {
    char *space = strchr(line, ' ');
    if (!space) abort(); /* Something else in the game has read from the pipe. */
    *space = '\0';
    set(line, space + 1);
  }

  uselocale(own);
  freelocale(plain);
}

/* A batch ends with an empty line, which may be all that it has. */
static bool ends_batch(const char *text, size_t size) {
  return size > 0 && text[size - 1] == '\n' && (size == 1 || text[size - 2] == '\n');
}

/* Bytes go from the pipe to the journal in one call, so another thread's exec can't lose any. */
static ssize_t read_more(char *into) {
  if (journal_read == journal_size) {
    ssize_t moved = splice(pipe_fd, NULL, journal_fd, &journal_size, read_size, 0);
    if (moved <= 0) return moved;
  }

  ssize_t count = pread(journal_fd, into, read_size, journal_read);
  if (count > 0) journal_read += count;
  return count;
}

/* Reads up to the end of a batch, so that the values of one save take effect together. */
static void receive(void) {
  char *text = NULL;
  size_t size = 0;
  while (!ends_batch(text, size)) {
    text = (char *)checked(realloc(text, size + read_size + 1));
    ssize_t count = read_more(text + size);
    if (count < 0 && errno == EINTR) continue;
    if (count <= 0) { /* The watcher has gone. */
      pipe_fd = -1;
      free(text);
      return;
    }
    size += (size_t)count;
  }

  text[size] = '\0';
  apply(text);
  free(text);
}

static void receive_pending(void) {
  struct pollfd input = {pipe_fd, POLLIN, 0};
  while (pipe_fd >= 0 && (journal_read < journal_size || poll(&input, 1, 0) > 0)) receive();
}

/* Sets both journal_fd and pipe_fd, if it's found. */
static bool find_inherited_journal(void) {
  DIR *fds = opendir("/proc/self/fd");
  if (!fds) return false;
  for (struct dirent *fd; journal_fd < 0 && (fd = readdir(fds));) {
    char target[64] = {0};
    if (readlinkat(dirfd(fds), fd->d_name, target, sizeof target - 1) < 0) continue;
    if (sscanf(target, "/memfd:retune-journal-%d", &pipe_fd) == 1) journal_fd = atoi(fd->d_name);
  }
  closedir(fds);
  return journal_fd >= 0;
}

static void move_pipe_and_make_journal(int given) {
  struct stat status;
  if (fstat(given, &status) != 0 || !S_ISFIFO(status.st_mode)) return;
  pipe_fd = checked_fd(fcntl(given, F_DUPFD, lowest_fd));
  int empty = checked_fd(open("/dev/null", O_RDONLY));
  checked_fd(dup2(empty, given));
  close(empty);

  char name[64];
  snprintf(name, sizeof name, "retune-journal-%d", pipe_fd);
  int journal = checked_fd(memfd_create(name, 0));
  journal_fd = checked_fd(fcntl(journal, F_DUPFD, lowest_fd));
  close(journal);
}

static void take_lock(void) { pthread_mutex_lock(&lock); }
static void release_lock(void) { pthread_mutex_unlock(&lock); }

static void secure_pipe(void) {
  /* A child would wait forever for a lock that another thread held as it was forked. */
  pthread_atfork(take_lock, release_lock, release_lock);

  const char *given = getenv("RETUNE_FD");
  if (!find_inherited_journal() && given) move_pipe_and_make_journal(atoi(given));
  unsetenv("RETUNE_FD");
}

/* The game may start other programs before it reads a mark, even from a C++ global's initializer or
   a constructor of its own. This has to come before those, and 101 is the earliest priority that's
   allowed, since 0 to 100 are kept for the compiler and the C library. Some code can run earlier
   still and read a mark, so the first mark calls this too. */
__attribute__((constructor(101))) static void secure_pipe_once(void) {
  static pthread_once_t once = PTHREAD_ONCE_INIT;
  pthread_once(&once, secure_pipe);
}

static bool is_game(void) { return pipe_fd >= 0 && fcntl(pipe_fd, F_GETOWN) == getpid(); }

static void become_game_if_first(void) {
  /* Those who inherited the pipe would share a lock on it too, so it's opened anew. */
  char path[64];
  snprintf(path, sizeof path, "/proc/self/fd/%d", pipe_fd);
  int own = open(path, O_RDONLY | O_NONBLOCK | O_CLOEXEC);
  bool is_beaten = own >= 0 && flock(own, LOCK_EX | LOCK_NB) != 0 && errno == EWOULDBLOCK;

  int flags = fcntl(pipe_fd, F_GETFL);
  bool has_been_chosen = flags & O_APPEND;
  if (!is_beaten && !has_been_chosen) {
    fcntl(pipe_fd, F_SETOWN, getpid());
    fcntl(pipe_fd, F_SETFL, flags | O_APPEND);
  }
  if (own >= 0) close(own);
}

/* This waits for the first batch, so that even a number that's only read at startup is tuned. */
static void get_first_values(void) {
  has_been_called = true;
  secure_pipe_once();
  if (pipe_fd >= 0) become_game_if_first();
  if (!is_game()) return;
  journal_size = lseek(journal_fd, 0, SEEK_END);
  receive();
  receive_pending();
}

void tune_poll(void) {
  pthread_mutex_lock(&lock);
  if (!has_been_called) get_first_values();
  if (is_game()) receive_pending();
  pthread_mutex_unlock(&lock);
}

const char *tune_plain_name(const char *spelling, const char *name) {
  size_t size = strlen(name);
  bool is_plain =
      strlen(spelling) == size + 2 && spelling[0] == '"' && memcmp(spelling + 1, name, size) == 0;
  return is_plain ? name : "";
}

/* Returns whether a value has come for the name, and if so copies it. */
static bool look_up(const char *name, struct value *tuned) {
  pthread_mutex_lock(&lock);
  if (!has_been_called) get_first_values();
  struct setting *setting = find(name);
  if (setting) *tuned = setting->value;
  pthread_mutex_unlock(&lock);
  return setting != NULL;
}

int tune_int(const char *name, int compiled) {
  struct value tuned;
  return look_up(name, &tuned) ? tuned.as_int : compiled;
}

float tune_float(const char *name, float compiled) {
  struct value tuned;
  return look_up(name, &tuned) ? tuned.as_float : compiled;
}
#endif
