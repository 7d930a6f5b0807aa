// Checks that a local layout costs the same in a small model and a large one, and that a message
// keeps a NaN's bits.

#include "process.h"
#include <assert.h>
#include <stdio.h>
#include <stdlib.h>
#include <string.h>
#include <time.h>

enum { size = 1001 };

// Each block has its size in front of it, so this is just what the library holds now.
static _Atomic size_t in_use;

typedef union { size_t size; max_align_t alignment; } Header;

static void *resize(void *block, size_t bytes) {
  Header *header = block ? (Header *)block - 1 : NULL;
  in_use += bytes - (header ? header->size : 0);
  header = realloc(header, sizeof *header + bytes);
  header->size = bytes;
  return header + 1;
}

static void release(void *block) {
  if (!block) return;
  Header *header = (Header *)block - 1;
  in_use -= header->size;
  free(header);
}

static void *allocate(size_t bytes) { return resize(NULL, bytes); }
static void *allocate_zeros(size_t bytes) { return memset(allocate(bytes), 0, bytes); }
static const process_Allocator counting = {allocate, allocate_zeros, resize, release};

typedef struct { process_Process process; size_t bytes; double seconds, trade_seconds; } Trial;

static Trial start(int64_t cell_count, int64_t others_size) {
  size_t before = in_use;
  process_ProcessOrProblem made = process_Process_new(cell_count, others_size);
  assert(made.kind == process_ProcessOrProblem_ok && process_Process_size(&made.ok) == size);
  return (Trial){made.ok, in_use - before, 1e9, 1e9};
}

static double now(void) {
  struct timespec time;
  clock_gettime(CLOCK_MONOTONIC, &time);
  return time.tv_sec + time.tv_nsec / 1e9;
}

static void fill_with_nans(double *nans) {
  for (uint64_t at = 0; at < size; at++) {
    uint64_t bits = 0x7ff0000000000001 + at;
    memcpy(&nans[at], &bits, sizeof bits);
  }
}

// The one copy now has the echo of the boundary cell, which is the last of the owned ones.
static void check_echo(process_F64List values, const double *nans) {
  assert(values.size == size && memcmp(values.data, nans, (size - 1) * sizeof *nans) == 0);
  assert(memcmp(&values.data[size - 1], &nans[size - 2], sizeof *nans) == 0);
}

// Goes to oil and back, and keeps the best time, which a busy machine disturbs least.
static void take_two_steps(Trial *trial) {
  double nans[size];
  fill_with_nans(nans);
  process_F64List values = {nans, size, 0};  // The library edits a copy.
  double began = now();
  for (int step = 0; step < 2; step++) {
    assert(process_Process_step(&trial->process, &values).kind == process_NothingOrProblem_ok);
  }

  double seconds = (now() - began) / 2;
  if (seconds < trial->seconds) trial->seconds = seconds;

  check_echo(values, nans);
  process_drop_F64List(&values);
}

// One trade is too quick for the clock, so this times many.
static void trade_pressures(Trial *trial) {
  enum { trades = 100 };
  double nans[size];
  fill_with_nans(nans);
  process_F64List values = {nans, size, 0};
  double began = now();
  for (int trade = 0; trade < trades; trade++) {
    process_NothingOrProblem traded = process_Process_trade_pressure(&trial->process, &values);
    assert(traded.kind == process_NothingOrProblem_ok);
  }

  double seconds = (now() - began) / trades;
  if (seconds < trial->trade_seconds) trial->trade_seconds = seconds;

  check_echo(values, nans);
  process_drop_F64List(&values);
}

int main(void) {
  process_use_allocator(&counting);

  // The runtime keeps 16 KB from the first call on, which belongs to no layout.
  Trial first = start(10000, 9000);
  process_drop_Process(&first.process);

  Trial small = start(10000, 9000), large = start(10000000, 1000);
  for (int round = 0; round < 2000; round++) {
    take_two_steps(&small);
    take_two_steps(&large);
    trade_pressures(&small);
    trade_pressures(&large);
  }

  printf("%zu and %zu bytes, and %.1f and %.1f us a step\n", small.bytes, large.bytes,
         small.seconds * 1e6, large.seconds * 1e6);
  printf("%.2f and %.2f us a trade of pressures\n", small.trade_seconds * 1e6,
         large.trade_seconds * 1e6);
  fflush(stdout);
  assert(large.bytes == small.bytes && small.bytes < 20 * size);
  assert(large.seconds < 1.5 * small.seconds);
  assert(large.trade_seconds < 1.5 * small.trade_seconds);
  process_drop_Process(&small.process);
  process_drop_Process(&large.process);
}
