// One odd feed mustn't make the map late. This times odd crowds against an ordinary town.
#include <time.h>
#include <unistd.h>
#include "country.h"

static const double middle = 100e3;

// 200 by 200 flat cells with a forecast of zero, and stations that are all in the middle.
static Country make_plain(size_t station_count) {
  Country plain = make_country(200, 200, station_count);
  for (size_t cell = 0; cell < plain.cells; cell++) {
    plain.heights[cell] = plain.forecast[cell] = 0;
    plain.land_fractions[cell] = 1;
  }

  for (size_t i = 0; i < station_count; i++) {
    plain.stations[i] = (gridblend_Station){.x = middle, .y = middle, .error = 0.5f};
  }
  return plain;
}

// The precise stations read zero, and the crowd reads `warmth`. All are within the radius.
typedef struct {
  size_t precise;
  double radius, warmth;
  bool has_trust;
} Town;

static Country make_town(size_t crowd, Town kind) {
  Country town = make_plain(kind.precise + crowd);
  for (size_t i = 0; i < town.station_count; i++) {
    gridblend_Station *station = &town.stations[i];
    double distance = kind.radius * sqrt(uniform()), angle = 2 * M_PI * uniform();
    station->x += distance * cos(angle);
    station->y += distance * sin(angle);
    station->temperature = i < kind.precise ? 0.1 * normal() : kind.warmth + 0.5 * normal();
    station->error = i < kind.precise ? 0.1f : 1;
    station->trusted = i < kind.precise && kind.has_trust;
  }
  return town;
}

// The crowd is at one position with different heights, which are ignored.
static Country make_mast(size_t crowd) {
  Country mast = make_plain(crowd);
  mast.settings.height_scale = INFINITY;
  for (size_t i = 0; i < crowd; i++) {
    mast.stations[i].height = 100 * uniform();
    mast.stations[i].temperature = 0.5 * normal();
  }
  return mast;
}

// The crowd is in a square that's this many meters wide.
static Country make_huddle(size_t crowd, double width) {
  Country huddle = make_plain(crowd);
  for (size_t i = 0; i < crowd; i++) {
    huddle.stations[i].x += width * (uniform() - 0.5);
    huddle.stations[i].y += width * (uniform() - 0.5);
    huddle.stations[i].temperature = normal();
  }
  return huddle;
}

// Returns the processor time that the call took, which other work on the machine hardly changes.
static double measure(const char *name, Country country) {
  alarm(120);
  clock_t start = clock();
  Blended blended = blend(&country);
  double seconds = (double)(clock() - start) / CLOCKS_PER_SEC;
  printf("%s: %zu stations took %.2f s of processor time.\n", name, country.station_count, seconds);
  fflush(stdout);
  free_blended(&blended);
  free_country(&country);
  return seconds;
}

static void test_odd_crowds(size_t crowd, double limit) {
  EXPECT(measure("One position, with height ignored", make_mast(crowd)) <= limit);
  EXPECT(measure("Within 10 cm", make_huddle(crowd, 0.1)) <= limit);
  EXPECT(measure("Within 1 mm", make_huddle(crowd, 0.001)) <= limit);
  EXPECT(measure("A warm town", make_town(crowd, (Town){30, 10e3, 5, false})) <= limit);
  EXPECT(measure("A warm town, with trust", make_town(crowd, (Town){30, 10e3, 5, true})) <= limit);
}

// However a few precise stations keep a crowd waiting, it takes no longer.
static void test_towns_that_disagree(size_t crowd, double limit) {
  unsigned short seed[3] = {1, 2, 3};
  for (int i = 0; i < 8; i++) {
    Town kind = {
      .precise = 2 * pow(50, erand48(seed)),
      .radius = i % 4 ? 15e3 * erand48(seed) : 0,
      .warmth = (3 + 9 * erand48(seed)) * (i % 3 ? 1 : -1),
      .has_trust = erand48(seed) < 0.7,
    };
    EXPECT(measure("A town that disagrees", make_town(crowd, kind)) <= limit);
  }
}

static double limit_for(size_t crowd) {
  return 3 * measure("A town that agrees", make_town(crowd, (Town){30, 10e3, 0, false}));
}

int main(void) {
  double limit = limit_for(10000);
  test_towns_that_disagree(10000, limit);
  test_odd_crowds(10000, limit);
  test_odd_crowds(30000, limit_for(30000));
}
