// The C side of old_format.stet, which only adapts legacy/icr.c to the port.
// files: legacy
// cc: -Ilegacy legacy/icr.c
#include "icr.h"
#include "stet.h"

enum { VALUES_PER_SAMPLE = 3 };

static StetOutcome refuse(const char *reason) {
  return fail_with_Refused((Refused){.reason = stet_string(reason)});
}

static StetOutcome old_format_pack(I32Slice values, StetOutcome ok(Bytes result)) {
  if (values.size % VALUES_PER_SAMPLE != 0) return refuse("a sample is incomplete");
  if (values.size / VALUES_PER_SAMPLE > UINT32_MAX) return refuse("there are too many samples");

  uint32_t count = (uint32_t)(values.size / VALUES_PER_SAMPLE);
  size_t size = icr_file_size(count);
  uint8_t *file = stet_allocate(size);
  for (uint32_t i = 0; i < count; i++) {
    const int32_t *from = values.data + (size_t)i * VALUES_PER_SAMPLE;
    icr_status status = icr_put(file, i, (icr_sample){from[0], from[1], from[2]});
    if (status != ICR_OK) return refuse(icr_message(status));
  }

  icr_seal(file, count);
  return ok((Bytes){file, size});
}

static StetOutcome old_format_read(Bytes file, StetOutcome ok(I32List result)) {
  uint32_t count;
  icr_status status = icr_check(file.data, file.size, &count);
  if (status != ICR_OK) return refuse(icr_message(status));

  size_t size = (size_t)count * VALUES_PER_SAMPLE;
  int32_t *values = stet_allocate(size * sizeof *values);
  for (uint32_t i = 0; i < count; i++) {
    icr_sample sample = icr_get(file.data, i);
    int32_t *to = values + (size_t)i * VALUES_PER_SAMPLE;
    to[0] = sample.x;
    to[1] = sample.y;
    to[2] = sample.delay;
  }

  return ok((I32List){values, size});
}
