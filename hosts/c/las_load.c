// A small loader. It reads a LAS file, says what it found, and prints the clean file or one curve.
//
//     las_load [--salvage] [--null MARKER] FILE    prints the clean file
//     las_load [--salvage] FILE CURVE              prints that curve's samples, and then its gaps
//
// With --salvage, it keeps the sound rows of a damaged file, and reports each loss. With --null,
// the clean file has that marker. The two may come in either order.
//
// It exits with 1 if the library refuses the file, and with 2 for any other trouble. Otherwise it
// exits with 3 if anything was lost.
#include <errno.h>
#include <stdio.h>
#include <stdlib.h>
#include <string.h>

#include "las.h"

enum { DONE, REFUSED, TROUBLE, DONE_WITH_LOSSES };

// The library's strings have no zero byte at the end.
static void print(FILE *stream, const void *data, size_t size) { fwrite(data, 1, size, stream); }

static void report(const char *path, las_Text message) {
  fprintf(stderr, "%s: ", path);
  print(stderr, message.data, message.size);
  fputc('\n', stderr);
  las_drop_Text(&message);
}

// Returns NULL, with errno set, if the file can't be read.
static uint8_t *read_file(const char *path, size_t *size) {
  FILE *file = fopen(path, "rb");
  if (!file) return NULL;

  uint8_t *data = NULL;
  *size = 0;
  for (size_t capacity = 1 << 16;; capacity *= 2) {
    uint8_t *larger = realloc(data, capacity);
    if (!larger) break;
    data = larger;
    *size += fread(data + *size, 1, capacity - *size, file);
    if (*size < capacity) break;
  }

  int error = errno;
  bool is_whole = feof(file) && !ferror(file);
  fclose(file);
  if (is_whole) return data;
  free(data);
  errno = error;
  return NULL;
}

static int print_clean_file(const las_Log *log) {
  las_U8List clean = las_Log_write(log);
  print(stdout, clean.data, clean.size);
  las_drop_U8List(&clean);
  return DONE;
}

static int print_with_marker(const las_Log *log, const char *path, const char *marker) {
  las_Bytes bytes = {(const uint8_t *)marker, strlen(marker)};
  las_U8ListOrProblem clean = las_Log_write_with_marker(log, bytes);
  if (clean.kind == las_U8ListOrProblem_failed) {
    report(path, las_problem_message(&clean.failed));
    return TROUBLE;
  }

  print(stdout, clean.ok.data, clean.ok.size);
  las_drop_U8List(&clean.ok);
  return DONE;
}

// Returns the index of the first curve that has this name, or -1.
static int64_t find_curve(const las_Log *log, const char *name) {
  las_Header header = las_Log_header(log);
  int64_t index = -1;
  for (size_t at = 0; at < header.curves.size && index < 0; at++) {
    las_U8List mnemonic = header.curves.data[at].mnemonic;
    if (mnemonic.size == strlen(name) && memcmp(mnemonic.data, name, mnemonic.size) == 0) index = at;
  }
  las_drop_Header(&header);
  return index;
}

static void print_number(las_Str number, const char *then) {
  print(stdout, number.data, number.size);
  fputs(then, stdout);
}

static int print_curve(const las_Log *log, const char *name) {
  las_CurveOrNone found = las_Log_curve(log, find_curve(log, name));
  if (!found.is_some) {
    fprintf(stderr, "there's no curve named %s\n", name);
    return TROUBLE;
  }

  const las_Sample *samples = found.value.samples.data;
  for (size_t at = 0; at < found.value.samples.size; at++) {
    print_number(samples[at].depth, " ");
    if (samples[at].reading.is_some) print_number(samples[at].reading.value, "\n");
    else puts("missing");
  }

  for (size_t at = 0; at < found.value.gaps.size; at++) {
    las_Gap gap = found.value.gaps.data[at];
    fputs("gap from ", stdout);
    print_number(samples[gap.start].depth, " to ");
    print_number(samples[gap.end - 1].depth, "\n");
  }

  las_drop_Curve(&found.value);
  return DONE;
}

// The marker and the curve are NULL if they aren't given.
typedef struct {
  bool salvages;
  const char *marker, *path, *curve;
} Options;

// Returns false for a usage error.
static bool parse_options(int argc, char **argv, Options *options) {
  *options = (Options){0};
  int at = 1;
  for (; at < argc; at++) {
    if (strcmp(argv[at], "--salvage") == 0 && !options->salvages) {
      options->salvages = true;
    } else if (strcmp(argv[at], "--null") == 0) {
      if (options->marker || at + 1 == argc) return false;
      options->marker = argv[++at];
    } else {
      break;
    }
  }

  if (at < argc) options->path = argv[at++];
  if (at < argc) options->curve = argv[at++];
  return options->path && at == argc && !(options->marker && options->curve);
}

int main(int argc, char **argv) {
  // There may be a loss in every row, so each report is made in one write.
  setvbuf(stderr, NULL, _IOLBF, BUFSIZ);

  Options options;
  if (!parse_options(argc, argv, &options)) {
    fputs("usage: las_load [--salvage] FILE [CURVE]\n", stderr);
    fputs("       las_load [--salvage] --null MARKER FILE\n", stderr);
    return TROUBLE;
  }

  const char *path = options.path;
  size_t size;
  uint8_t *file = read_file(path, &size);
  if (!file) {
    perror(path);
    return TROUBLE;
  }

  las_Bytes bytes = {file, size};
  las_LogOrProblem result = options.salvages ? las_salvage(bytes) : las_read(bytes);
  free(file);
  if (result.kind == las_LogOrProblem_failed) {
    report(path, las_problem_message(&result.failed));
    return REFUSED;
  }

  las_LossSlice losses = las_Log_losses(&result.ok);
  for (size_t at = 0; at < losses.size; at++) report(path, las_loss_message(&losses.data[at]));

  las_FindingSlice findings = las_Log_findings(&result.ok);
  for (size_t at = 0; at < findings.size; at++) report(path, las_finding_message(&findings.data[at]));

  int status;
  if (options.curve) status = print_curve(&result.ok, options.curve);
  else if (options.marker) status = print_with_marker(&result.ok, path, options.marker);
  else status = print_clean_file(&result.ok);

  if (status == DONE && losses.size > 0) status = DONE_WITH_LOSSES;
  las_drop_Log(&result.ok);
  if (fflush(stdout) != 0 || ferror(stdout)) {
    perror("can't write the output");
    return TROUBLE;
  }
  return status;
}
