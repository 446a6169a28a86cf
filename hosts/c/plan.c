// A small caller, which asks whether some carriers fit a radio.
#include <ctype.h>
#include <errno.h>
#include <stdio.h>
#include <stdlib.h>
#include <string.h>
#include "carrierfit.h"

enum { ASSIGNED, REFUSED, BAD_INPUT, UNDECIDED };

static const char usage[] =
  "usage: plan SHEET MAX_STEPS [CENTER_KHZ,WIDTH_KHZ,POWER_MW[xBRANCHES][,PATHS] [@PRESENT_PATHS]]...";

// The index of a path that the sheet doesn't have.
enum { NO_PATH = -1 };

// The arguments that a carrier was read from, for its errors.
typedef struct { const char *carrier, *present_paths; } Source;

// The library's text has no zero byte after it.
#define TEXT(text) (int)(text).size, (text).data

static _Noreturn void give_up(const char *subject, const char *problem) {
  fprintf(stderr, "%s: %s\n", subject, problem);
  exit(BAD_INPUT);
}

static carrierfit_Sheet load_sheet(const char *file_name) {
  FILE *file = fopen(file_name, "rb");
  if (!file) give_up(file_name, strerror(errno));

  uint8_t *bytes = NULL;
  size_t size = 0;
  for (size_t capacity = 4096; !feof(file); capacity *= 2) {
    if (!(bytes = realloc(bytes, capacity))) give_up(file_name, "out of memory");
    size += fread(bytes + size, 1, capacity - size, file);
    if (ferror(file)) give_up(file_name, strerror(errno));
  }
  fclose(file);

  carrierfit_SheetOrSheetError compiled = carrierfit_compile((carrierfit_Bytes){bytes, size});
  free(bytes);
  if (compiled.kind == carrierfit_SheetOrSheetError_ok) return compiled.ok;

  fprintf(stderr, "%s: %.*s\n", file_name, TEXT(compiled.failed.message));
  carrierfit_drop_SheetError(&compiled.failed);
  exit(BAD_INPUT);
}

// Reads the digits at *text, and moves past them.
static bool read_number(const char **text, uint64_t max, uint64_t *number) {
  if (!isdigit((unsigned char)**text)) return false;
  char *end;
  errno = 0;
  *number = strtoull(*text, &end, 10);
  *text = end;
  return errno == 0 && *number <= max;
}

// Reads path names that have spaces between them. Free the list's data with free.
static carrierfit_IntList read_paths(const carrierfit_Sheet *sheet, const char *names) {
  carrierfit_IntList paths = {.data = calloc(strlen(names) + 1, sizeof *paths.data)};
  if (!paths.data) give_up("plan", "out of memory");
  for (;;) {
    carrierfit_Bytes name = {(const uint8_t *)names, strcspn(names, " ")};
    carrierfit_IntOrNone path = carrierfit_Sheet_find_path(sheet, name);
    paths.data[paths.size++] = path.is_some ? path.value : NO_PATH;
    names += name.size;
    if (*names == '\0') return paths;
    names += strspn(names, " ");
  }
}

static carrierfit_Carrier read_carrier(const carrierfit_Sheet *sheet, const char *argument) {
  const char *rest = argument;
  uint64_t center, width, power;
  bool is_valid = read_number(&rest, UINT32_MAX, &center)
    && *rest++ == ',' && read_number(&rest, UINT32_MAX, &width)
    && *rest++ == ',' && read_number(&rest, UINT32_MAX, &power);
  bool has_branches = is_valid && rest[0] == 'x' && isdigit((unsigned char)rest[1]);
  is_valid = is_valid && (has_branches || *rest == '\0' || *rest == ',');
  if (!is_valid) give_up(argument, "expected three whole numbers from 0 to 4294967295");

  carrierfit_Carrier carrier = {.center_khz = center, .width_khz = width, .power_mw = power};
  if (has_branches) {
    rest++;
    uint64_t branches;
    if (!read_number(&rest, UINT32_MAX, &branches) || (*rest != '\0' && *rest != ',')) {
      give_up(argument, "expected a number of branches from 1 to 4294967295");
    }
    carrier.branches = (carrierfit_U32OrNone){true, branches};
  }
  if (*rest == ',') carrier.pins = read_paths(sheet, rest + 1);
  return carrier;
}

// Returns the number of carriers. Only an argument that can't be read is reported here. Any other
// mistake, such as an unknown path, is left for the library to report in its turn.
static size_t read_request(const carrierfit_Sheet *sheet, char **arguments, carrierfit_Carrier *carriers,
                           Source *sources) {
  size_t count = 0;
  for (const char *argument; (argument = *arguments); arguments++) {
    if (argument[0] != '@') {
      carriers[count] = read_carrier(sheet, argument);
      sources[count++] = (Source){.carrier = argument};
      continue;
    }

    if (count == 0 || sources[count - 1].present_paths) give_up(argument, "expected a carrier just before this");
    if (argument[1] == '\0') give_up(argument, "expected the names of present paths");
    carriers[count - 1].present_paths = read_paths(sheet, argument + 1);
    sources[count - 1].present_paths = argument;
  }
  return count;
}

static int print_verdict(const carrierfit_Sheet *sheet, const carrierfit_Carrier *carriers,
                         const carrierfit_Verdict *verdict) {
  carrierfit_Str product = carrierfit_Sheet_product_name(sheet);
  switch (verdict->kind) {
  case carrierfit_Verdict_assigned:
    printf("%.*s: assigned\n", TEXT(product));
    for (size_t i = 0; i < verdict->assigned.size; i++) {
      carrierfit_IntList route = verdict->assigned.data[i];
      printf("  carrier %zu on %s", i + 1, route.size == 1 ? "path" : "paths");
      for (size_t branch = 0; branch < route.size; branch++) {
        carrierfit_Path path = carrierfit_Sheet_path_list(sheet).data[route.data[branch]];
        printf(" %.*s", TEXT(path.name));
      }
      puts(carrierfit_is_moved(&carriers[i], (carrierfit_IntSlice){route.data, route.size}) ? " (moved)" : "");
    }
    return ASSIGNED;
  case carrierfit_Verdict_refused:
    printf("%.*s: refused\n", TEXT(product));
    for (size_t i = 0; i < verdict->refused.size; i++) {
      printf("  %.*s\n", TEXT(verdict->refused.data[i].message));
    }
    return REFUSED;
  default:
    printf("%.*s: undecided, as the steps ran out\n", TEXT(product));
    return UNDECIDED;
  }
}

static _Noreturn void reject_request(const Source *sources, carrierfit_RequestError error) {
  switch (error.kind) {
  case carrierfit_RequestError_zero_width:
    give_up(sources[error.zero_width].carrier, "the width can't be 0");
  case carrierfit_RequestError_unknown_pin:
    give_up(sources[error.unknown_pin].carrier, "the sheet has no such path");
  case carrierfit_RequestError_zero_branches:
    give_up(sources[error.zero_branches].carrier, "the number of branches can't be 0");
  case carrierfit_RequestError_more_pins_than_branches:
    give_up(sources[error.more_pins_than_branches].carrier, "there are more pins than branches");
  case carrierfit_RequestError_repeated_pin:
    give_up(sources[error.repeated_pin].carrier, "a pin is repeated");
  case carrierfit_RequestError_unknown_present_path:
    give_up(sources[error.unknown_present_path].present_paths, "the sheet has no such present path");
  case carrierfit_RequestError_more_present_paths_than_branches:
    give_up(sources[error.more_present_paths_than_branches].present_paths,
            "there are more present paths than branches");
  case carrierfit_RequestError_repeated_present_path:
    give_up(sources[error.repeated_present_path].present_paths, "a present path is repeated");
  default:
    give_up("plan", "too many carriers");
  }
}

int main(int argc, char **argv) {
  if (argc < 3) {
    fprintf(stderr, "%s\n", usage);
    return BAD_INPUT;
  }

  const char *rest = argv[2];
  uint64_t max_steps;
  if (!read_number(&rest, UINT64_MAX, &max_steps) || *rest) give_up(argv[2], "expected a number of steps");

  carrierfit_Sheet sheet = load_sheet(argv[1]);
  carrierfit_Carrier *carriers = calloc(argc, sizeof *carriers);
  Source *sources = calloc(argc, sizeof *sources);
  if (!carriers || !sources) give_up("plan", "out of memory");
  size_t count = read_request(&sheet, argv + 3, carriers, sources);

  carrierfit_AnswerOrRequestError answer =
    carrierfit_fit(&sheet, (carrierfit_CarrierSlice){carriers, count}, max_steps);
  if (answer.kind == carrierfit_AnswerOrRequestError_failed) reject_request(sources, answer.failed);

  int status = print_verdict(&sheet, carriers, &answer.ok.verdict);
  if (fflush(stdout) != 0 || ferror(stdout)) give_up("plan", strerror(errno));
  carrierfit_drop_Answer(&answer.ok);
  carrierfit_drop_Sheet(&sheet);
  for (size_t i = 0; i < count; i++) {
    free(carriers[i].pins.data);
    free(carriers[i].present_paths.data);
  }
  free(carriers);
  free(sources);
  return status;
}
