// Tests the library as a C program sees it.
#include <stdio.h>
#include <stdlib.h>
#include <string.h>

#include "las.h"

#define EXPECT(condition)                                                  \
  do {                                                                     \
    if (!(condition)) {                                                    \
      fprintf(stderr, "%s:%d: failed: %s\n", __FILE__, __LINE__, #condition); \
      exit(1);                                                             \
    }                                                                      \
  } while (0)

// Compares any of the library's strings with a C string.
#define EQUALS(string, expected) \
  ((string).size == strlen(expected) && memcmp((string).data, (expected), (string).size) == 0)

#define HEADER \
  "~V\nVERS. 2.0 :\nWRAP. YES :\n" \
  "~W\nSTRT.M 101 :\nSTOP.M 99 :\nSTEP.M -0.5 :\nNULL. -999.25 :\nWELL. \xC8\xC6\xD1 12 : NAME\n" \
  "~C\nDEPT.M :\nGR.API : Gamma ray\nRHOB.G/C3 : Density\n"

static const char sample[] = HEADER "~A\n101.0\n45.10 2.3\n100.5\n-999.2500 2.4\n100.0\n47.30 2.5\n";

// Reads a copy of the text that's gone when this returns, since a log mustn't point into its file.
static las_LogOrProblem read_text(const char *text) {
  size_t size = strlen(text);
  uint8_t *file = malloc(size);
  EXPECT(file);
  memcpy(file, text, size);
  las_LogOrProblem result = las_read((las_Bytes){file, size});
  free(file);
  return result;
}

static void test_header(const las_Log *log) {
  las_Header header = las_Log_header(log);
  EXPECT(EQUALS(header.depth.unit, "M") && header.curves.size == 2);
  EXPECT(EQUALS(header.curves.data[1].mnemonic, "RHOB") && EQUALS(header.curves.data[1].unit, "G/C3"));
  EXPECT(EQUALS(header.well.data[4].value, "\xC8\xC6\xD1 12"));
  las_drop_Header(&header);
}

static void test_curves(const las_Log *log) {
  las_CurveOrNone gamma = las_Log_curve(log, 0);
  EXPECT(gamma.is_some && gamma.value.samples.size == 3);

  const las_Sample *samples = gamma.value.samples.data;
  EXPECT(EQUALS(samples[0].depth, "100.0") && EQUALS(samples[0].reading.value, "47.30"));
  EXPECT(EQUALS(samples[1].depth, "100.5") && !samples[1].reading.is_some);
  EXPECT(EQUALS(samples[2].depth, "101.0") && EQUALS(samples[2].reading.value, "45.10"));

  las_Str last = samples[2].reading.value;
  EXPECT(las_nearest_float((las_Bytes){(const uint8_t *)last.data, last.size}).value == 45.1);

  las_GapList gaps = gamma.value.gaps;
  EXPECT(gaps.size == 1 && gaps.data[0].start == 1 && gaps.data[0].end == 2);
  las_drop_Curve(&gamma.value);

  EXPECT(!las_Log_curve(log, 2).is_some && !las_Log_curve(log, -1).is_some);
}

static void test_findings(const las_Log *log) {
  las_FindingSlice findings = las_Log_findings(log);
  EXPECT(findings.size == 1 && findings.data[0].kind == las_FindingKind_stop_differs);

  las_Text message = las_finding_message(&findings.data[0]);
  EXPECT(EQUALS(message, "line 19: STOP is 99, but the last depth is 100.0"));
  las_drop_Text(&message);
}

static void test_writing(const las_Log *log) {
  las_Range range = las_Log_range(log);
  EXPECT(EQUALS(range.start, "100.0") && EQUALS(range.stop, "101.0") && EQUALS(range.step, "0.5"));
  las_drop_Range(&range);

  las_U8List clean = las_Log_write(log);
  las_LogOrProblem again = las_read((las_Bytes){clean.data, clean.size});
  las_drop_U8List(&clean);
  EXPECT(again.kind == las_LogOrProblem_ok && las_Log_findings(&again.ok).size == 0);
  test_header(&again.ok);
  test_curves(&again.ok);
  las_drop_Log(&again.ok);
}

static void test_chosen_marker(const las_Log *log) {
  const uint8_t marker[] = {'2', '.', '4', '1', 0xB0};
  las_U8ListOrProblem clean = las_Log_write_with_marker(log, (las_Bytes){marker, 4});
  EXPECT(clean.kind == las_U8ListOrProblem_ok);
  las_LogOrProblem again = las_read((las_Bytes){clean.ok.data, clean.ok.size});
  las_drop_U8List(&clean.ok);
  EXPECT(again.kind == las_LogOrProblem_ok);
  test_curves(&again.ok);

  las_Header header = las_Log_header(&again.ok);
  EXPECT(EQUALS(header.well.data[3].value, "2.41"));
  las_drop_Header(&header);
  las_drop_Log(&again.ok);

  clean = las_Log_write_with_marker(log, (las_Bytes){marker, 5});
  EXPECT(clean.kind == las_U8ListOrProblem_failed && clean.failed.reason == las_Reason_unusable_marker);

  clean = las_Log_write_with_marker(log, (las_Bytes){marker, 3});
  EXPECT(clean.kind == las_U8ListOrProblem_failed && clean.failed.reason == las_Reason_marker_in_use);
  EXPECT(clean.failed.line.value == 17 && clean.failed.column.value == 3);
}

static void test_refusal(void) {
  las_LogOrProblem result = read_text(HEADER "~C\n");
  EXPECT(result.kind == las_LogOrProblem_failed);
  EXPECT(result.failed.line.is_some && result.failed.line.value == 14);

  las_Text message = las_problem_message(&result.failed);
  EXPECT(EQUALS(message, "line 14: this section appears twice, so the file may hold several logs"));
  las_drop_Text(&message);
}

static void test_salvage(void) {
  uint8_t file[] = HEADER "~A\n101.0\n45.10 \xB0\n100.5\n46.20 2.4 2.4\n";
  las_LogOrProblem result = las_salvage((las_Bytes){file, sizeof file - 1});
  memset(file, 0, sizeof file);  // A loss mustn't point into the file.
  EXPECT(result.kind == las_LogOrProblem_ok);

  las_LossSlice losses = las_Log_losses(&result.ok);
  EXPECT(losses.size == 2 && losses.data[0].kind == las_Loss_unreadable);
  las_UnreadableReading reading = losses.data[0].unreadable;
  EXPECT(reading.line == 15 && EQUALS(reading.depth, "101.0"));
  EXPECT(reading.curve == 1 && EQUALS(reading.bytes, "\xB0"));

  EXPECT(losses.data[1].kind == las_Loss_dropped);
  las_DroppedLines run = losses.data[1].dropped;
  EXPECT(run.first_line == 17 && run.last_line == 18 && run.count == 2);
  EXPECT(EQUALS(run.depth_before, "101.0") && run.depth_after.size == 0);

  las_Text message = las_loss_message(&losses.data[0]);
  EXPECT(EQUALS(message, "line 15, value 3: \"\\xb0\" at depth 101.0 is unreadable, so it's a gap"));
  las_drop_Text(&message);
  las_drop_Log(&result.ok);
}

static void test_nearest_float(void) {
  // This ends with a degree sign in Latin-1, which isn't UTF-8.
  const uint8_t temperature[] = {'2', '1', '2', 0xB0};
  EXPECT(!las_nearest_float((las_Bytes){temperature, 4}).is_some);

  las_F64OrNone number = las_nearest_float((las_Bytes){temperature, 3});
  EXPECT(number.is_some && number.value == 212);
}

// The field has a float exactly if it's a plain decimal number to C.
static void check_float(las_U8List field) {
  char text[16] = "", *end;
  EXPECT(field.size < sizeof text);
  if (field.size > 0) memcpy(text, field.data, field.size);
  double expected = strtod(text, &end);
  bool is_number = end > text && *end == 0 && strspn(text, "+-.0123456789eE") == field.size;

  las_F64OrNone found = las_nearest_float((las_Bytes){field.data, field.size});
  EXPECT(found.is_some == is_number && (!is_number || found.value == expected));
}

// Whatever bytes a header has, all that the library hands out can be handed back to it.
static void test_any_byte_in_a_header(void) {
  for (int byte = 0; byte <= UINT8_MAX; byte++) {
    uint8_t file[] = "~W\nSTRT.M? 1? :\nT?.?C 212? : ?5\nBS. 1?2 : ?\n~C\nDEPT.F?\n~A\n7\n";
    for (size_t at = 0; at < sizeof file; at++) {
      if (file[at] == '?') file[at] = byte;
    }

    las_LogOrProblem result = las_read((las_Bytes){file, sizeof file - 1});
    EXPECT(result.kind == las_LogOrProblem_ok);

    las_Header header = las_Log_header(&result.ok);
    for (size_t at = 0; at < header.well.size; at++) {
      las_Item item = header.well.data[at];
      check_float(item.mnemonic);
      check_float(item.unit);
      check_float(item.value);
      check_float(item.description);
    }
    las_drop_Header(&header);

    las_FindingSlice findings = las_Log_findings(&result.ok);
    for (size_t at = 0; at < findings.size; at++) {
      las_Text message = las_finding_message(&findings.data[at]);
      EXPECT(message.size > 0);
      las_drop_Text(&message);
    }
    las_drop_Log(&result.ok);
  }
}

static void test_running_out_of_memory(void) {
  las_Heap heap = {.limit = 256};
  las_Bytes file = {(const uint8_t *)sample, sizeof sample - 1};
  las_LogOrProblem result;
  EXPECT(las_try_read(&heap, file, &result) != las_RETURNED);
  las_free_heap(&heap);

  las_Heap roomy = {.limit = 1 << 20};
  EXPECT(las_try_read(&roomy, file, &result) == las_RETURNED && result.kind == las_LogOrProblem_ok);
  las_free_heap(&roomy);
}

int main(void) {
  las_LogOrProblem result = read_text(sample);
  EXPECT(result.kind == las_LogOrProblem_ok);
  test_chosen_marker(&result.ok);  // This comes first, so the rest show that the log is unchanged.
  test_header(&result.ok);
  test_curves(&result.ok);
  test_findings(&result.ok);
  test_writing(&result.ok);
  las_drop_Log(&result.ok);

  test_refusal();
  test_salvage();
  test_nearest_float();
  test_any_byte_in_a_header();
  test_running_out_of_memory();
}
