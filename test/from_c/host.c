// Checks two things that can't be seen from inside Stet: the bits of each NaN in a vector of F64,
// and all that a call allocates while it really runs on several threads.

#include "row.h"
#include <assert.h>
#include <stdlib.h>
#include <string.h>

enum { unknown_count = 5 };

static _Atomic size_t allocated;

static void *allocate(size_t size) { return allocated += size, malloc(size); }
static void *allocate_zeros(size_t size) { return allocated += size, calloc(1, size); }
static void *resize(void *block, size_t size) { return allocated += size, realloc(block, size); }
static const row_Allocator counting = {allocate, allocate_zeros, resize, free};

// Makes NaNs that all differ. They take turns to be signaling and positive, or quiet and negative.
static double *nans(size_t count, uint64_t first_payload) {
  double *values = malloc(count * sizeof(double));
  for (size_t at = 0; at < count; at++) {
    uint64_t bits = (at % 2 ? 0xfff8000000000000 : 0x7ff0000000000000) + first_payload + at;
    memcpy(&values[at], &bits, sizeof bits);
  }

  return values;
}

static bool same_bits(const double *a, const double *b) { return memcmp(a, b, sizeof *a) == 0; }

static void check(int64_t cell_count, size_t byte_limit) {
  row_RowOrProblem made = row_Row_new(cell_count);
  assert(made.kind == row_RowOrProblem_ok);
  row_Row *row = &made.ok;
  size_t old_size = row_Row_old_size(row), new_size = row_Row_new_size(row);
  double *source = nans(old_size, 1), *fresh = nans(unknown_count, 1ull << 40);
  row_F64Slice defaults = {fresh, unknown_count};
  row_MutableF64Slice target = {calloc(new_size, sizeof(double)), new_size};
  row_F64List in_place = {source, old_size, 0};  // The library edits a copy.

  allocated = 0;
  assert(row_Row_apply_into(row, (row_F64Slice){source, old_size}, target, defaults).kind
         == row_NothingOrProblem_ok);
  assert(allocated <= byte_limit);
  assert(row_Row_apply(row, &in_place, defaults).kind == row_NothingOrProblem_ok);
  assert(in_place.size == new_size);
  for (size_t at = 0; at < new_size; at++) {
    row_IntOrNone was = row_Row_source_of(row, at);
    double *expected = was.is_some ? &source[was.value] : &fresh[row_Row_unknown_at(row, at)];
    assert(same_bits(&target.data[at], expected) && same_bits(&in_place.data[at], expected));
  }

  allocated = 0;
  assert(row_Row_refresh_copies(row, target).kind == row_NothingOrProblem_ok);
  assert(allocated <= byte_limit);
  for (size_t at = 0; at < new_size; at++) {
    assert(same_bits(&target.data[at], &in_place.data[row_Row_original_of(row, at)]));
  }

  row_drop_F64List(&in_place);
  row_drop_Row(row);
  free(target.data);
  free(fresh);
  free(source);
}

int main(void) {
  row_use_allocator(&counting);
  row_limit_threads(4);
  check(8192, 0);  // This is just too small to share.
  check(30000, 8192);
  check(1000000, 8192);
}
