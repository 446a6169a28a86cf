// Ends a test program if a condition is false. Unlike assert, it can't be compiled out.
#include <stdio.h>
#include <stdlib.h>

#define EXPECT(condition) \
  ((condition) ? (void)0 : (printf("FAILED at %s:%d: %s\n", __FILE__, __LINE__, #condition), exit(1)))
