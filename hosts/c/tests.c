// What only a caller in C can see: exact bytes, threads, and the library's failures.
#include <pthread.h>
#include <unistd.h>
#include "country.h"

// Callers keep these numbers, so new ones go at the end.
_Static_assert(gridblend_Status_no_forecast == 11 && gridblend_Status_too_warm == 12 &&
               gridblend_Status_too_cold == 13 && gridblend_Status_on_trial == 14,
               "the statuses' numbers");
_Static_assert(gridblend_BadSetting_rejection_threshold == 7 && gridblend_BadSetting_warm_limit == 8 &&
               gridblend_BadSetting_cold_limit == 9, "the settings' numbers");

static bool has_same_grids(const Country *country, const Blended *a, const Blended *b) {
  size_t bytes = country->cells * sizeof(float);
  return !memcmp(a->temperatures, b->temperatures, bytes) &&
         !memcmp(a->uncertainties, b->uncertainties, bytes);
}

// Leaves out one in `every` of the rejected stations.
static void test_rejected_stations_have_no_influence(size_t every, bool has_trust) {
  Country country = make_country(200, 150, 3000);
  if (has_trust) add_trust_and_limits(&country);
  Blended whole = blend(&country);

  size_t kept = 0, rejected = 0;
  for (size_t i = 0; i < country.station_count; i++) {
    if (!gridblend_is_accepted(whole.reports.data[i].status) && rejected++ % every == 0) continue;
    country.stations[kept++] = country.stations[i];
  }
  EXPECT(kept < country.station_count);
  country.station_count = kept;

  Blended without = blend(&country);
  EXPECT(has_same_grids(&country, &whole, &without));
  free_blended(&whole);
  free_blended(&without);
  free_country(&country);
}

static void test_a_warm_network_on_trial_shows_in_its_scores_and_not_in_the_grid(void) {
  Country country = make_country(200, 150, 3000);
  put_every_tenth_on_trial(&country);
  for (size_t i = 0; i < country.station_count; i += 10) country.stations[i].temperature += 2;
  Blended whole = blend(&country);

  size_t kept = 0, scored = 0;
  double total_score = 0;
  for (size_t i = 0; i < country.station_count; i++) {
    gridblend_Report report = whole.reports.data[i];
    if (!country.stations[i].on_trial) {
      country.stations[kept++] = country.stations[i];
      continue;
    }

    EXPECT(!gridblend_is_accepted(report.status));
    if (report.status != gridblend_Status_on_trial || isnan(report.score)) continue;
    scored++;
    total_score += report.score;
  }
  EXPECT(scored > 100 && total_score / scored > 2);
  country.station_count = kept;

  Blended without = blend(&country);
  EXPECT(has_same_grids(&country, &whole, &without));
  free_blended(&whole);
  free_blended(&without);
  free_country(&country);
}

// Every neighbor ties here, which must not make the check try every pair of them.
static void test_thousands_of_stations_may_share_a_position(size_t count, double scatter,
                                                           size_t on_trial) {
  Country country = make_country(20, 20, count);
  for (size_t i = 0; i < country.station_count; i++) {
    country.stations[i] = (gridblend_Station){.temperature = scatter * normal(), .error = 0.5f,
                                              .on_trial = i < on_trial};
  }

  alarm(60);  // It takes under a second.
  Blended blended = blend(&country);
  alarm(0);
  free_blended(&blended);
  free_country(&country);
}

// Adding a zero would change a negative zero or a signaling NaN, so this compares bytes.
static void test_untouched_cells_keep_their_bytes(void) {
  Country country = make_country(200, 3, 1);
  country.stations[0] = (gridblend_Station){.height = 300, .temperature = -20, .error = 0.5f};
  uint32_t signaling_nan = 0x7fa00123;
  memcpy(&country.forecast[5], &signaling_nan, sizeof(float));
  country.forecast[60] = -0.0f;  // This one is exactly at the reach.

  Blended blended = blend(&country);
  EXPECT(blended.temperatures[0] < -15);
  EXPECT(!memcmp(&blended.temperatures[5], &signaling_nan, sizeof(float)));
  EXPECT(isnan(blended.uncertainties[5]));
  for (size_t cell = 0; cell < country.cells; cell++) {
    if (cell % 200 < 60) continue;
    EXPECT(!memcmp(&blended.temperatures[cell], &country.forecast[cell], sizeof(float)));
    EXPECT(blended.uncertainties[cell] == 2);
  }
  free_blended(&blended);
  free_country(&country);
}

typedef struct {
  const Country *country;
  Blended blended;
} Job;

static void *run_job(void *argument) {
  Job *job = argument;
  job->blended = blend(job->country);
  return NULL;
}

static void test_threads_change_nothing(void) {
  Country country = make_country(200, 150, 1000);
  Job jobs[3];
  pthread_t threads[3];
  for (int i = 0; i < 3; i++) {
    jobs[i].country = &country;
    EXPECT(!pthread_create(&threads[i], NULL, run_job, &jobs[i]));
  }
  for (int i = 0; i < 3; i++) EXPECT(!pthread_join(threads[i], NULL));

  gridblend_limit_threads(1);
  Blended alone = blend(&country);
  for (int i = 0; i < 3; i++) {
    EXPECT(has_same_grids(&country, &alone, &jobs[i].blended));
    free_blended(&jobs[i].blended);
  }
  free_blended(&alone);
  free_country(&country);
}

static void test_a_refused_call_writes_nothing(void) {
  gridblend_Layout layout = {.columns = 2, .rows = 1, .step_x = 1000, .step_y = 1000};
  gridblend_Settings settings = gridblend_default_settings();
  gridblend_Station station = {.temperature = 1, .error = 0.5f};
  float heights[] = {0, 0}, land[] = {1, 100}, temperatures[] = {5, 5}, uncertainties[] = {-1, -1};

  gridblend_ReportListOrProblem result = gridblend_blend(
    &layout, (gridblend_F32Slice){heights, 2}, (gridblend_F32Slice){land, 2},
    (gridblend_StationSlice){&station, 1}, &settings, (gridblend_MutableF32Slice){temperatures, 2},
    (gridblend_MutableF32Slice){uncertainties, 2});
  EXPECT(result.kind == gridblend_ReportListOrProblem_failed);
  EXPECT(result.failed.kind == gridblend_Problem_impossible_cell);
  EXPECT(result.failed.impossible_cell == 1);
  EXPECT(temperatures[0] == 5 && uncertainties[0] == -1);
}

static void test_no_stations_may_be_a_null_pointer(void) {
  Country country = make_country(4, 4, 1);
  Country deserted = country;
  deserted.stations = NULL;
  deserted.station_count = 0;

  Blended blended = blend(&deserted);
  EXPECT(!memcmp(blended.temperatures, country.forecast, country.cells * sizeof(float)));
  free_blended(&blended);
  free_country(&country);
}

int main(void) {
  test_rejected_stations_have_no_influence(1, false);
  test_rejected_stations_have_no_influence(3, false);
  test_rejected_stations_have_no_influence(1, true);
  test_rejected_stations_have_no_influence(3, true);
  test_a_warm_network_on_trial_shows_in_its_scores_and_not_in_the_grid();
  test_thousands_of_stations_may_share_a_position(3000, 3, 0);
  test_thousands_of_stations_may_share_a_position(30000, 0.5, 0);
  test_thousands_of_stations_may_share_a_position(30000, 0.5, 15000);
  test_thousands_of_stations_may_share_a_position(30000, 0.5, 30000);
  test_untouched_cells_keep_their_bytes();
  test_a_refused_call_writes_nothing();
  test_no_stations_may_be_a_null_pointer();
  test_threads_change_nothing();
  puts("The C tests passed.");
}
