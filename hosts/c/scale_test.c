// Runs requests that are far larger than a real radio's, on a small stack, and prints their times.
// The argument is the number of antennas, each of which is given four carriers.
#include <inttypes.h>
#include <pthread.h>
#include <stdio.h>
#include <stdlib.h>
#include <time.h>
#include "carrierfit.h"
#include "expect.h"

static size_t antennas;

static carrierfit_Sheet compile_array(void) {
  char *text;
  size_t size;
  FILE *stream = open_memstream(&text, &size);
  EXPECT(stream);
  fprintf(stream, "product Large array\n");
  for (size_t i = 0; i < antennas; i++) {
    fprintf(stream, "path P%zu 3000000 to 4000000 kHz\n", i);
    fprintf(stream, "amplifier PA%zu 40000 mW on P%zu\n", i, i);
    fprintf(stream, "span S%zu 20000 kHz on P%zu\n", i, i);
  }
  fclose(stream);

  carrierfit_SheetOrSheetError compiled = carrierfit_compile((carrierfit_Bytes){(uint8_t *)text, size});
  free(text);
  EXPECT(compiled.kind == carrierfit_SheetOrSheetError_ok);
  return compiled.ok;
}

static carrierfit_Answer timed_fit(const char *title, const carrierfit_Sheet *sheet,
                                   carrierfit_CarrierSlice carriers, uint64_t max_steps) {
  clock_t start = clock();
  carrierfit_AnswerOrRequestError answer = carrierfit_fit(sheet, carriers, max_steps);
  EXPECT(answer.kind == carrierfit_AnswerOrRequestError_ok && answer.ok.steps_used <= max_steps);
  printf("%s: %zu carriers, %" PRIu64 " steps, %.3f s\n", title, carriers.size, answer.ok.steps_used,
         (double)(clock() - start) / CLOCKS_PER_SEC);
  return answer.ok;
}

static void *run(void *unused) {
  carrierfit_Sheet sheet = compile_array();
  size_t count = 4 * antennas;
  carrierfit_Carrier *carriers = calloc(count, sizeof *carriers);
  size_t *carriers_on = calloc(antennas, sizeof *carriers_on);
  EXPECT(carriers && carriers_on);
  carrierfit_CarrierSlice request = {carriers, count};

  for (size_t i = 0; i < count; i++) {
    carriers[i] = (carrierfit_Carrier){.center_khz = 3500000 + i % 4 * 5000, .width_khz = 5000, .power_mw = 10000};
  }
  carrierfit_Answer answer = timed_fit("exactly full", &sheet, request, UINT64_MAX);
  EXPECT(answer.verdict.kind == carrierfit_Verdict_assigned && answer.verdict.assigned.size == count);
  for (size_t i = 0; i < count; i++) EXPECT(++carriers_on[answer.verdict.assigned.data[i].data[0]] <= 4);
  carrierfit_drop_Answer(&answer);

  carriers[count - 1].power_mw++;
  answer = timed_fit("a milliwatt over", &sheet, request, 10000000);
  EXPECT(answer.verdict.kind == carrierfit_Verdict_refused);
  carrierfit_drop_Answer(&answer);

  // No two of these can share a span, and there's one too many, which only trying every order shows.
  request.size = antennas + 1;
  for (size_t i = 0; i < request.size; i++) {
    carriers[i] = (carrierfit_Carrier){.center_khz = 3500000 + i, .width_khz = 20000, .power_mw = 1};
  }
  answer = timed_fit("too hard to decide", &sheet, request, 10000000);
  EXPECT(answer.verdict.kind == carrierfit_Verdict_undecided);
  EXPECT(answer.steps_used + request.size > 10000000);
  carrierfit_drop_Answer(&answer);

  free(carriers_on);
  free(carriers);
  carrierfit_drop_Sheet(&sheet);
  return unused;
}

int main(int argc, char **argv) {
  EXPECT(argc == 2 && atoi(argv[1]) > 0);
  antennas = atoi(argv[1]);

  pthread_attr_t attributes;
  pthread_t thread;
  EXPECT(pthread_attr_init(&attributes) == 0);
  EXPECT(pthread_attr_setstacksize(&attributes, carrierfit_stet_stack + 65536) == 0);
  EXPECT(pthread_create(&thread, &attributes, run, NULL) == 0 && pthread_join(thread, NULL) == 0);
}
