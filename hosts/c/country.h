// A made-up country whose true temperatures are known, for the tests and the benchmark. Its forecast
// misses a broad anomaly and the cold in low ground, and 3% of its stations are 8 to 20 degrees off.
#include <math.h>
#include <stdio.h>
#include <stdlib.h>
#include <string.h>
#include "gridblend.h"

#define EXPECT(condition)                                              \
  do {                                                                 \
    if (!(condition)) {                                                \
      printf("%s:%d: FAILED: %s\n", __FILE__, __LINE__, #condition);   \
      exit(1);                                                         \
    }                                                                  \
  } while (0)

typedef struct {
  gridblend_Layout layout;
  gridblend_Settings settings;
  size_t cells, station_count;
  float *heights, *land_fractions, *forecast, *truth;
  gridblend_Station *stations;
  bool *is_faulty;
} Country;

typedef struct {
  float *temperatures, *uncertainties;
  gridblend_ReportList reports;
} Blended;

static void *allocate(size_t count, size_t size) {
  void *memory = calloc(count, size);
  EXPECT(memory);
  return memory;
}

static double uniform(void) { return drand48(); }
static double normal(void) { return sqrt(-2 * log(1 - uniform())) * cos(2 * M_PI * uniform()); }

// These take kilometers. Ground below zero is sea.
static double ground_at(double x, double y) {
  return 300 + 500 * sin(x / 170) * cos(y / 230) + 300 * sin(x / 13 + 2 * sin(y / 31)) +
         120 * sin(y / 3.7 + x / 5.1);
}

static double height_at(double x, double y) { return fmax(ground_at(x, y), 0); }
static double land_at(double x, double y) { return fmin(fmax(0.5 + ground_at(x, y) / 60, 0), 1); }
static double forecast_at(double x, double y) { return 4 - y / 200 - 0.0065 * height_at(x, y); }

static double truth_at(double x, double y) {
  double cold_pool = 4 * land_at(x, y) * exp(-height_at(x, y) / 300);
  return forecast_at(x, y) + 2.5 * sin(x / 40) * sin(y / 55) - cold_pool;
}

// Cells are 1 km wide. Half of the stations crowd into five towns, as private ones do.
static Country make_country(int columns, int rows, size_t station_count) {
  srand48(1);
  size_t cells = (size_t)columns * rows;
  Country country = {
    .layout = {.columns = columns, .rows = rows, .step_x = 1000, .step_y = 1000},
    .settings = gridblend_default_settings(),
    .cells = cells,
    .station_count = station_count,
    .heights = allocate(cells, sizeof(float)),
    .land_fractions = allocate(cells, sizeof(float)),
    .forecast = allocate(cells, sizeof(float)),
    .truth = allocate(cells, sizeof(float)),
    .stations = allocate(station_count, sizeof(gridblend_Station)),
    .is_faulty = allocate(station_count, sizeof(bool)),
  };

  for (size_t cell = 0; cell < cells; cell++) {
    double x = cell % columns, y = cell / columns;
    country.heights[cell] = height_at(x, y);
    country.land_fractions[cell] = land_at(x, y);
    country.forecast[cell] = forecast_at(x, y);
    country.truth[cell] = truth_at(x, y);
  }

  for (size_t i = 0; i < station_count; i++) {
    double town = 0.15 + 0.175 * (i / 2 % 5);
    double x = i % 2 ? uniform() * (columns - 1) : town * columns + 8 * normal();
    double y = i % 2 ? uniform() * (rows - 1) : town * rows + 8 * normal();
    country.is_faulty[i] = uniform() < 0.03;
    double fault = country.is_faulty[i] ? copysign(8 + 12 * uniform(), uniform() - 0.3) : 0;
    country.stations[i] = (gridblend_Station){
      .x = x * 1000, .y = y * 1000, .height = height_at(x, y),
      .temperature = truth_at(x, y) + 0.5 * normal() + fault, .error = 0.5f};
  }

  return country;
}

// Trusts every fiftieth sound station, and sets limits for the others.
static inline void add_trust_and_limits(Country *country) {
  size_t sound = 0;
  for (size_t i = 0; i < country->station_count; i++) {
    country->stations[i].trusted = !country->is_faulty[i] && sound++ % 50 == 0;
  }

  country->settings.warm_limit = 10;
  country->settings.cold_limit = 25;
}

static inline void put_every_tenth_on_trial(Country *country) {
  for (size_t i = 0; i < country->station_count; i++) country->stations[i].on_trial = i % 10 == 0;
}

static void free_country(Country *country) {
  free(country->heights);
  free(country->land_fractions);
  free(country->forecast);
  free(country->truth);
  free(country->stations);
  free(country->is_faulty);
}

static Blended blend(const Country *country) {
  size_t cells = country->cells;
  Blended blended = {.temperatures = allocate(cells, sizeof(float)),
                     .uncertainties = allocate(cells, sizeof(float))};
  memcpy(blended.temperatures, country->forecast, cells * sizeof(float));

  gridblend_ReportListOrProblem result = gridblend_blend(
    &country->layout, (gridblend_F32Slice){country->heights, cells},
    (gridblend_F32Slice){country->land_fractions, cells},
    (gridblend_StationSlice){country->stations, country->station_count}, &country->settings,
    (gridblend_MutableF32Slice){blended.temperatures, cells},
    (gridblend_MutableF32Slice){blended.uncertainties, cells});
  EXPECT(result.kind == gridblend_ReportListOrProblem_ok);
  EXPECT(result.ok.size == country->station_count);
  blended.reports = result.ok;
  return blended;
}

static void free_blended(Blended *blended) {
  free(blended->temperatures);
  free(blended->uncertainties);
  gridblend_drop_ReportList(&blended->reports);
}
