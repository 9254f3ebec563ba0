// Times a grid of the size that covers the Nordic countries at 1 km, and compares it with the truth.
#include <time.h>
#include "country.h"

static double now(void) {
  struct timespec time;
  clock_gettime(CLOCK_MONOTONIC, &time);
  return time.tv_sec + time.tv_nsec / 1e9;
}

static double error_of(const Country *country, const float *temperatures) {
  double sum = 0;
  for (size_t cell = 0; cell < country->cells; cell++) {
    sum += pow(temperatures[cell] - country->truth[cell], 2);
  }
  return sqrt(sum / country->cells);
}

// Returns the share of the faulty stations, or of the sound ones, that failed a check.
static double share_rejected(const Country *country, const Blended *blended, bool is_faulty) {
  double total = 0, rejected = 0;
  for (size_t i = 0; i < country->station_count; i++) {
    if (country->is_faulty[i] != is_faulty) continue;
    total++;
    gridblend_Status status = blended->reports.data[i].status;
    rejected += !gridblend_is_accepted(status) && status != gridblend_Status_on_trial;
  }
  return rejected / total;
}

// Returns the processor time that the call took, which other work on the machine hardly changes.
static double measure(const Country *country) {
  double start = now();
  clock_t first_tick = clock();
  Blended blended = blend(country);
  double ticks = clock() - first_tick;
  printf("%zu cells and %zu stations took %.2f s.\n", country->cells, country->station_count,
         now() - start);

  double before = error_of(country, country->forecast);
  double after = error_of(country, blended.temperatures);
  double caught = share_rejected(country, &blended, true);
  double lost = share_rejected(country, &blended, false);
  printf("The RMS error went from %.2f to %.2f degrees.\n", before, after);
  printf("It rejected %.1f%% of the faulty stations, and %.3f%% of the sound ones.\n", 100 * caught,
         100 * lost);
  EXPECT(after < before / 2);
  EXPECT(caught >= 0.95);
  EXPECT(lost <= 0.0005);

  free_blended(&blended);
  return ticks;
}

int main(void) {
  Country country = make_country(1800, 2300, 50000);
  double usual_time = measure(&country);

  puts("With trusted stations and limits:");
  add_trust_and_limits(&country);
  measure(&country);
  free_country(&country);

  puts("With every tenth station on trial:");
  country = make_country(1800, 2300, 50000);
  put_every_tenth_on_trial(&country);
  EXPECT(measure(&country) <= 2 * usual_time);
  free_country(&country);
}
