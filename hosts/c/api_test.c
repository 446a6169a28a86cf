// Tests what only a C caller sees: the structs, who frees what, and sharing a sheet among threads.
#include <pthread.h>
#include <string.h>
#include <sys/mman.h>
#include "carrierfit.h"
#include "expect.h"

enum { PLENTY = 100000, TEN_MILLION = 10000000, THREADS = 4 };

static const char two_amplifiers[] =
  "product Two amplifiers\n"
  "path A 100 to 200 kHz\n"
  "path B 100 to 200 kHz\n"
  "amplifier PA 40 mW on A\n"
  "amplifier PB 40 mW on B\n";

static carrierfit_Bytes bytes_of(const char *text) {
  return (carrierfit_Bytes){(const uint8_t *)text, strlen(text)};
}

static carrierfit_Carrier carrier(uint32_t power_mw) {
  return (carrierfit_Carrier){.center_khz = 150, .width_khz = 10, .power_mw = power_mw};
}

static carrierfit_Answer fit_within(const carrierfit_Sheet *sheet, const carrierfit_Carrier *carriers, size_t count,
                                    uint64_t max_steps) {
  carrierfit_AnswerOrRequestError answer = carrierfit_fit(sheet, (carrierfit_CarrierSlice){carriers, count}, max_steps);
  EXPECT(answer.kind == carrierfit_AnswerOrRequestError_ok);
  return answer.ok;
}

static carrierfit_Answer fit(const carrierfit_Sheet *sheet, const carrierfit_Carrier *carriers, size_t count) {
  return fit_within(sheet, carriers, count, PLENTY);
}

// The test runs in the package's folder.
static carrierfit_Sheet compile_egret(void) {
  uint8_t bytes[4096];
  FILE *file = fopen("sheets/egret.sheet", "rb");
  EXPECT(file);
  size_t size = fread(bytes, 1, sizeof bytes, file);
  EXPECT(feof(file) && fclose(file) == 0);

  carrierfit_SheetOrSheetError compiled = carrierfit_compile((carrierfit_Bytes){bytes, size});
  EXPECT(compiled.kind == carrierfit_SheetOrSheetError_ok);
  return compiled.ok;
}

static bool says(carrierfit_Text text, const char *wanted) {
  return text.size == strlen(wanted) && memcmp(text.data, wanted, text.size) == 0;
}

static void test_assignment(const carrierfit_Sheet *sheet) {
  carrierfit_Carrier carriers[] = {carrier(30), carrier(30)};
  int64_t pin = carrierfit_Sheet_find_path(sheet, bytes_of("A")).value;
  carriers[1].pins = (carrierfit_IntList){&pin, 1, 0};
  carrierfit_Answer answer = fit(sheet, carriers, 2);
  EXPECT(answer.verdict.kind == carrierfit_Verdict_assigned && answer.verdict.assigned.size == 2);
  carrierfit_IntList *routes = answer.verdict.assigned.data;
  EXPECT(routes[0].size == 1 && routes[0].data[0] == 1 && routes[1].size == 1 && routes[1].data[0] == 0);
  EXPECT(answer.steps_used > 0 && answer.steps_used <= PLENTY);
  carrierfit_drop_Answer(&answer);
}

static void test_refusal(const carrierfit_Sheet *sheet) {
  carrierfit_Carrier carriers[] = {carrier(1), carrier(41)};
  carriers[1].pins = (carrierfit_IntList){(int64_t[]){1}, 1, 0};
  carrierfit_Answer answer = fit(sheet, carriers, 2);
  EXPECT(answer.verdict.kind == carrierfit_Verdict_refused && answer.verdict.refused.size == 1);

  carrierfit_Reason *reason = &answer.verdict.refused.data[0];
  EXPECT(reason->cause.kind == carrierfit_Cause_over_limit);
  carrierfit_Excess excess = reason->cause.over_limit;
  EXPECT(excess.needed.high == 0 && excess.needed.low == 41 && excess.budget == 40);
  EXPECT(reason->carriers.size == 1 && reason->carriers.data[0] == 1 && reason->limits.size == 1);
  carrierfit_StrOrNone name = carrierfit_Sheet_limit_name(sheet, reason->limits.data[0]);
  EXPECT(name.is_some && name.value.size == 2 && memcmp(name.value.data, "PB", 2) == 0);
  carrierfit_drop_Answer(&answer);
}

static void test_branches(const carrierfit_Sheet *sheet) {
  carrierfit_Carrier wide = carrier(40);
  wide.branches = (carrierfit_U32OrNone){true, 2};
  wide.pins = (carrierfit_IntList){(int64_t[]){1, 0}, 2, 0};
  carrierfit_Answer answer = fit(sheet, &wide, 1);
  EXPECT(answer.verdict.kind == carrierfit_Verdict_assigned);
  carrierfit_IntList route = answer.verdict.assigned.data[0];
  EXPECT(route.size == 2 && route.data[0] == 0 && route.data[1] == 1);
  carrierfit_drop_Answer(&answer);

  // Memory doesn't grow with the branches that are asked for.
  wide.branches.value = UINT32_MAX;
  carrierfit_Heap heap = {.limit = 1000000};
  EXPECT(carrierfit_TRY(&heap, answer = fit(sheet, &wide, 1)) == carrierfit_RETURNED);
  EXPECT(answer.verdict.kind == carrierfit_Verdict_refused && answer.verdict.refused.size == 1);
  carrierfit_Cause cause = answer.verdict.refused.data[0].cause;
  EXPECT(cause.kind == carrierfit_Cause_too_few_antennas);
  EXPECT(cause.too_few_antennas.needed == UINT32_MAX && cause.too_few_antennas.available == 2);
  carrierfit_free_heap(&heap);
}

static void test_answer_as_present_paths(void) {
  carrierfit_Sheet egret = compile_egret();
  carrierfit_Carrier carriers[] = {
    {.center_khz = 1815000, .width_khz = 20000, .power_mw = 20000},
    {.center_khz = 2140000, .width_khz = 20000, .power_mw = 50000},
  };
  carrierfit_Answer first = fit_within(&egret, carriers, 2, TEN_MILLION);
  EXPECT(first.verdict.kind == carrierfit_Verdict_assigned);
  for (size_t i = 0; i < 2; i++) carriers[i].present_paths = first.verdict.assigned.data[i];

  carrierfit_Answer second = fit_within(&egret, carriers, 2, TEN_MILLION);
  EXPECT(second.verdict.kind == carrierfit_Verdict_assigned);
  for (size_t i = 0; i < 2; i++) {
    carrierfit_IntList route = second.verdict.assigned.data[i];
    EXPECT(route.size == 1 && route.data[0] == first.verdict.assigned.data[i].data[0]);
    EXPECT(!carrierfit_is_moved(&carriers[i], (carrierfit_IntSlice){route.data, route.size}));
  }

  carrierfit_drop_Answer(&second);
  carrierfit_drop_Answer(&first);
  carrierfit_drop_Sheet(&egret);
}

static void test_answer_outlives_sheet(void) {
  carrierfit_Sheet egret = compile_egret();
  carrierfit_Carrier strong = {.center_khz = 1815000, .width_khz = 20000, .power_mw = 60001, .branches = {true, 2}};
  carrierfit_Answer answer = fit_within(&egret, &strong, 1, TEN_MILLION);
  carrierfit_drop_Sheet(&egret);

  EXPECT(answer.verdict.kind == carrierfit_Verdict_refused && answer.verdict.refused.size == 2);
  carrierfit_Reason *reasons = answer.verdict.refused.data;
  EXPECT(says(reasons[0].message, "amplifier PA-A allows 60000 mW, but would need 60001 mW for carrier 1"));
  EXPECT(says(reasons[1].message, "amplifier PA-B allows 60000 mW, but would need 60001 mW for carrier 1"));
  carrierfit_drop_Answer(&answer);
}

// None of these may stop the process.
static void test_bad_input(const carrierfit_Sheet *sheet) {
  carrierfit_SheetOrSheetError compiled = carrierfit_compile(bytes_of("\nproduct \xff"));
  EXPECT(compiled.kind == carrierfit_SheetOrSheetError_failed);
  EXPECT(compiled.failed.mistake == carrierfit_Mistake_not_utf8 && compiled.failed.line == 2);
  carrierfit_drop_SheetError(&compiled.failed);

  compiled = carrierfit_compile((carrierfit_Bytes){NULL, 0});
  EXPECT(compiled.kind == carrierfit_SheetOrSheetError_failed);
  carrierfit_drop_SheetError(&compiled.failed);

  EXPECT(!carrierfit_Sheet_find_path(sheet, bytes_of("\xff")).is_some);
  EXPECT(!carrierfit_Sheet_limit_name(sheet, INT64_MIN).is_some);

  carrierfit_Carrier lost = carrier(1);
  lost.pins = (carrierfit_IntList){(int64_t[]){INT64_MIN}, 1, 0};
  carrierfit_AnswerOrRequestError failed = carrierfit_fit(sheet, (carrierfit_CarrierSlice){&lost, 1}, PLENTY);
  EXPECT(failed.kind == carrierfit_AnswerOrRequestError_failed);
  EXPECT(failed.failed.kind == carrierfit_RequestError_unknown_pin && failed.failed.unknown_pin == 0);

  carrierfit_Answer answer = fit(sheet, NULL, 0);
  EXPECT(answer.verdict.kind == carrierfit_Verdict_assigned && answer.verdict.assigned.size == 0);
  carrierfit_drop_Answer(&answer);
}

// The carriers are pages of zeros that are never written, so they take no memory.
static void test_too_many(const carrierfit_Sheet *sheet) {
  size_t count = (size_t)1 << 31, size = count * sizeof(carrierfit_Carrier);
  void *zeros = mmap(NULL, size, PROT_READ, MAP_PRIVATE | MAP_ANONYMOUS | MAP_NORESERVE, -1, 0);
  EXPECT(zeros != MAP_FAILED);
#ifdef MADV_HUGEPAGE
  // The header looks at every carrier's pins, which is quicker with fewer pages.
  madvise(zeros, size, MADV_HUGEPAGE);
#endif

  carrierfit_AnswerOrRequestError over = carrierfit_fit(sheet, (carrierfit_CarrierSlice){zeros, count}, PLENTY);
  EXPECT(over.kind == carrierfit_AnswerOrRequestError_failed);
  EXPECT(over.failed.kind == carrierfit_RequestError_too_many && over.failed.too_many == INT32_MAX);

  carrierfit_AnswerOrRequestError most = carrierfit_fit(sheet, (carrierfit_CarrierSlice){zeros, count - 1}, PLENTY);
  EXPECT(most.kind == carrierfit_AnswerOrRequestError_failed);
  EXPECT(most.failed.kind == carrierfit_RequestError_zero_width && most.failed.zero_width == 0);
  EXPECT(munmap(zeros, size) == 0);
}

// Returns false if a refusal needs more than this many bytes.
static bool refuses_within(const carrierfit_Sheet *sheet, size_t cap) {
  carrierfit_Carrier carriers[] = {carrier(25), carrier(1), carrier(26), carrier(27)};
  carrierfit_Heap heap = {.limit = cap};
  carrierfit_AnswerOrRequestError answer;
  carrierfit_TryStatus status =
    carrierfit_TRY(&heap, answer = carrierfit_fit(sheet, (carrierfit_CarrierSlice){carriers, 4}, PLENTY));
  if (status == carrierfit_OUT_OF_MEMORY) return false;

  EXPECT(status == carrierfit_RETURNED && answer.kind == carrierfit_AnswerOrRequestError_ok);
  EXPECT(answer.ok.verdict.kind == carrierfit_Verdict_refused);
  carrierfit_free_heap(&heap);
  return true;
}

// Wherever a cap on memory stops a call, the process and the sheet have to survive.
static void test_memory_cap(const carrierfit_Sheet *sheet) {
  EXPECT(!refuses_within(sheet, 1) && refuses_within(sheet, 1000000));
  for (size_t cap = 1; !refuses_within(sheet, cap); cap += 64) test_assignment(sheet);
}

// A heap can't be used again once it's freed, so each request needs a fresh one.
static void test_fresh_heap(const carrierfit_Sheet *sheet) {
  carrierfit_Carrier lone = carrier(30);
  carrierfit_Heap heap = {.limit = 64 << 20};
  carrierfit_Answer answer;
  EXPECT(carrierfit_TRY(&heap, answer = fit_within(sheet, &lone, 1, TEN_MILLION)) == carrierfit_RETURNED);
  EXPECT(answer.verdict.kind == carrierfit_Verdict_assigned && answer.verdict.assigned.size == 1);
  carrierfit_free_heap(&heap);
  EXPECT(carrierfit_TRY(&heap, answer = fit_within(sheet, &lone, 1, TEN_MILLION)) == carrierfit_HEAP_LOST);
}

static void *ask_repeatedly(void *sheet) {
  carrierfit_Carrier carriers[] = {carrier(25), carrier(1), carrier(26), carrier(27)};
  for (int round = 0; round < 2000; round++) {
    test_assignment(sheet);
    test_refusal(sheet);
    carrierfit_Answer answer = fit(sheet, carriers, 4);
    EXPECT(answer.verdict.kind == carrierfit_Verdict_refused);
    EXPECT(answer.verdict.refused.data[0].cause.kind == carrierfit_Cause_conflict);
    EXPECT(answer.verdict.refused.data[0].carriers.size == 3);
    carrierfit_drop_Answer(&answer);
  }
  return NULL;
}

static void test_threads(carrierfit_Sheet *sheet) {
  pthread_t threads[THREADS];
  for (int i = 0; i < THREADS; i++) EXPECT(pthread_create(&threads[i], NULL, ask_repeatedly, sheet) == 0);
  for (int i = 0; i < THREADS; i++) EXPECT(pthread_join(threads[i], NULL) == 0);
}

int main(void) {
  carrierfit_SheetOrSheetError compiled = carrierfit_compile(bytes_of(two_amplifiers));
  EXPECT(compiled.kind == carrierfit_SheetOrSheetError_ok);
  test_assignment(&compiled.ok);
  test_refusal(&compiled.ok);
  test_branches(&compiled.ok);
  test_answer_as_present_paths();
  test_answer_outlives_sheet();
  test_bad_input(&compiled.ok);
  test_too_many(&compiled.ok);
  test_memory_cap(&compiled.ok);
  for (int request = 0; request < 2; request++) test_fresh_heap(&compiled.ok);
  test_threads(&compiled.ok);
  carrierfit_drop_Sheet(&compiled.ok);
}
