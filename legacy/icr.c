#include "icr.h"

#include <string.h>

enum { MAGIC_SIZE = 4, HEADER_SIZE = 8, SAMPLE_SIZE = 10, CHECKSUM_SIZE = 4 };

#define MAGIC "ICR1"
#define COORDINATE_BITS 28
#define COORDINATE_MASK 0xfffffffu
#define NO_ECHO_BITS 0xffffffu

static uint64_t load(const uint8_t *from, int size) {
  uint64_t value = 0;
  for (int i = 0; i < size; i++) value |= (uint64_t)from[i] << (8 * i);
  return value;
}

static void store(uint8_t *to, int size, uint64_t value) {
  for (int i = 0; i < size; i++) to[i] = (uint8_t)(value >> (8 * i));
}

static uint32_t checksum(const uint8_t *bytes, size_t size) {
  /* The table is local, so that several threads can call this at once. */
  uint32_t table[256];
  for (uint32_t byte = 0; byte < 256; byte++) {
    uint32_t entry = byte;
    for (int bit = 0; bit < 8; bit++) entry = (entry >> 1) ^ (entry & 1 ? 0xedb88320u : 0);
    table[byte] = entry;
  }

  uint32_t crc = 0xffffffffu;
  for (size_t i = 0; i < size; i++) crc = (crc >> 8) ^ table[(crc ^ bytes[i]) & 0xff];
  return ~crc;
}

static size_t sample_start(uint32_t index) { return HEADER_SIZE + (size_t)index * SAMPLE_SIZE; }

static int is_coordinate(int32_t value) {
  return ICR_MIN_COORDINATE <= value && value <= ICR_MAX_COORDINATE;
}

static int32_t low_coordinate(uint64_t bits) {
  int32_t value = (int32_t)(bits & COORDINATE_MASK);
  return value > ICR_MAX_COORDINATE ? value - (1 << COORDINATE_BITS) : value;
}

const char *icr_message(icr_status status) {
  switch (status) {
    case ICR_OK: return "no error";
    case ICR_NOT_A_SURVEY: return "it isn't a survey file";
    case ICR_WRONG_SIZE: return "its size doesn't match its count of samples";
    case ICR_WRONG_CHECKSUM: return "its checksum is wrong";
    case ICR_BAD_POSITION: return "a position is out of range";
    case ICR_BAD_DELAY: return "a delay is out of range";
  }
  return "unknown status";
}

uint64_t icr_file_size(uint32_t count) {
  return HEADER_SIZE + (uint64_t)count * SAMPLE_SIZE + CHECKSUM_SIZE;
}

icr_status icr_put(uint8_t *file, uint32_t index, icr_sample sample) {
  if (!is_coordinate(sample.x) || !is_coordinate(sample.y)) return ICR_BAD_POSITION;
  if (sample.delay < ICR_NO_ECHO || sample.delay > ICR_MAX_DELAY) return ICR_BAD_DELAY;

  uint64_t x = (uint32_t)sample.x & COORDINATE_MASK, y = (uint32_t)sample.y & COORDINATE_MASK;
  uint8_t *to = file + sample_start(index);
  store(to, 7, x | y << COORDINATE_BITS);
  store(to + 7, 3, sample.delay == ICR_NO_ECHO ? NO_ECHO_BITS : (uint32_t)sample.delay);
  return ICR_OK;
}

void icr_seal(uint8_t *file, uint32_t count) {
  size_t end = sample_start(count);
  memcpy(file, MAGIC, MAGIC_SIZE);
  store(file + MAGIC_SIZE, 4, count);
  store(file + end, CHECKSUM_SIZE, checksum(file, end));
}

icr_status icr_check(const uint8_t *file, size_t size, uint32_t *count) {
  if (size < HEADER_SIZE || memcmp(file, MAGIC, MAGIC_SIZE) != 0) return ICR_NOT_A_SURVEY;

  uint32_t stated = (uint32_t)load(file + MAGIC_SIZE, 4);
  if (size != icr_file_size(stated)) return ICR_WRONG_SIZE;

  size_t end = sample_start(stated);
  if (load(file + end, CHECKSUM_SIZE) != checksum(file, end)) return ICR_WRONG_CHECKSUM;

  *count = stated;
  return ICR_OK;
}

icr_sample icr_get(const uint8_t *file, uint32_t index) {
  const uint8_t *from = file + sample_start(index);
  uint64_t position = load(from, 7), delay = load(from + 7, 3);
  return (icr_sample){
      .x = low_coordinate(position),
      .y = low_coordinate(position >> COORDINATE_BITS),
      .delay = delay == NO_ECHO_BITS ? ICR_NO_ECHO : (int32_t)delay,
  };
}
