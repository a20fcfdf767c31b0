// Measures and limits time. It's the processor's, so that a busy machine doesn't fail a test.
#pragma once
#include <signal.h>
#include <sys/time.h>
#include <time.h>
#include <unistd.h>
#include "expect.h"

static inline double seconds_used(void) { return (double)clock() / CLOCKS_PER_SEC; }

static char too_slow[200];

static inline void give_up(int signal_number) {
  (void)signal_number;
  _exit(write(STDERR_FILENO, too_slow, strlen(too_slow)) < 0 ? 2 : 1);
}

// Ends the test unless `stop_timer` is called within this time. A call that's running is cut short.
static inline void start_timer(int seconds, const char *what, int which) {
  snprintf(too_slow, sizeof too_slow, "%s %d took over %d s\n", what, which, seconds);
  signal(SIGPROF, give_up);
  EXPECT(setitimer(ITIMER_PROF, &(struct itimerval){.it_value = {.tv_sec = seconds}}, NULL) == 0);
}

static inline void stop_timer(void) { EXPECT(setitimer(ITIMER_PROF, &(struct itimerval){0}, NULL) == 0); }
