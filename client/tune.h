/* Marks the numbers that retune can change in a running game. Link with tune.c. */
#ifndef TUNE_H
#define TUNE_H

#ifdef TUNE_DISABLED /* For the game that you ship: the marks are plain constants. */

#define TUNE_INT(name, number) ((int)(number))
#define TUNE_FLOAT(name, number) ((float)(number))
#define tune_poll() ((void)0)

#else

#define TUNE_INT(name, number) tune_int(tune_plain_name(#name, name), (int)(number))
#define TUNE_FLOAT(name, number) tune_float(tune_plain_name(#name, name), (float)(number))

#ifdef __cplusplus
extern "C" {
#endif

/* Applies the saves that have arrived. Call it between frames. */
void tune_poll(void);

/* These return the last value that was applied for the name, or else the compiled one. */
int tune_int(const char *name, int compiled);
float tune_float(const char *name, float compiled);

/* Returns the name if it's spelled as one plain string, and otherwise one that has no value. retune
   can't read any other name, so a value that's sent to it was written for another mark. */
const char *tune_plain_name(const char *spelling, const char *name);

#ifdef __cplusplus
}
#endif

#endif
#endif
