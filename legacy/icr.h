/* Packs and reads ice radar survey files (.icr). One file holds one survey line.
 *
 * Every number is little-endian.
 *
 *   4 bytes    "ICR1"
 *   4 bytes    the number of samples
 *   10 bytes   for each sample, in the order in which they were recorded:
 *                bits  0-27  x in decimeters, two's complement
 *                bits 28-55  y in decimeters, two's complement
 *                bits 56-79  the bed echo's two-way delay in nanoseconds, or all ones if none came
 *   4 bytes    the CRC-32 (as in zlib) of all the bytes before it
 *
 * A delay includes the instrument's timing offset, which the file doesn't record.
 */
#ifndef ICR_H
#define ICR_H

#include <stddef.h>
#include <stdint.h>

#define ICR_MIN_COORDINATE (-134217728)
#define ICR_MAX_COORDINATE 134217727
#define ICR_MAX_DELAY 16777214
#define ICR_NO_ECHO (-1)

typedef struct {
  int32_t x, y;
  int32_t delay; /* From 0 to ICR_MAX_DELAY, or ICR_NO_ECHO. */
} icr_sample;

typedef enum {
  ICR_OK,
  ICR_NOT_A_SURVEY,
  ICR_WRONG_SIZE,
  ICR_WRONG_CHECKSUM,
  ICR_BAD_POSITION,
  ICR_BAD_DELAY
} icr_status;

const char *icr_message(icr_status status);

/* The size of a file that holds `count` samples. */
uint64_t icr_file_size(uint32_t count);

/* To write a file, make a buffer of icr_file_size(count) bytes, put every sample, and seal it. */
icr_status icr_put(uint8_t *file, uint32_t index, icr_sample sample);
void icr_seal(uint8_t *file, uint32_t count);

/* To read a file, check it, and then get each sample below `*count`. */
icr_status icr_check(const uint8_t *file, size_t size, uint32_t *count);
icr_sample icr_get(const uint8_t *file, uint32_t index);

#endif
