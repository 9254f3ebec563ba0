// A winter morning on a coast with a valley behind it. The forecast has missed the cold air on the
// valley floor, where only the official station is trusted. One station in town is hanging beside a
// warm wall, and one in a lone cabin is indoors. A new one in a garden is on trial.
#include <math.h>
#include <stdio.h>
#include "gridblend.h"

enum { COLUMNS = 64, ROWS = 15, CELLS = COLUMNS * ROWS };

static float heights[CELLS], land_fractions[CELLS], forecast[CELLS];
static float temperatures[CELLS], uncertainties[CELLS];

// The sea is in the west. The land rises to a plateau, which a winding valley cuts through.
static float height_at(double east_km, double north_km) {
  double plateau = fmin(fmax(east_km - 22, 0) * 60, 900);
  double from_river = (north_km - 14 - 6 * sin(east_km / 9)) / 5;
  return (float)(plateau * (1 - 0.85 * exp(-from_river * from_river)));
}

static gridblend_Station station_at(double east_km, double north_km, float temperature) {
  return (gridblend_Station){.x = east_km * 1000, .y = north_km * 1000,
                             .height = height_at(east_km, north_km),
                             .temperature = temperature, .error = 0.5f};
}

static void make_forecast(const gridblend_Layout *layout) {
  for (int cell = 0; cell < CELLS; cell++) {
    double east_km = (layout->first_x + cell % COLUMNS * layout->step_x) / 1000;
    double north_km = (layout->first_y + cell / COLUMNS * layout->step_y) / 1000;
    heights[cell] = height_at(east_km, north_km);
    land_fractions[cell] = east_km < 12 ? 0 : 1;
    forecast[cell] = 2 - 3 * land_fractions[cell] - 0.0065f * heights[cell];
    temperatures[cell] = forecast[cell];
  }
}

static void print_cooling(void) {
  puts("\nDegrees of cooling (~ is sea and . is land that changed by under 1):");
  for (int cell = 0; cell < CELLS; cell++) {
    int cooling = (int)(forecast[cell] - temperatures[cell]);
    putchar(cooling > 9 ? '#' : cooling > 0 ? '0' + cooling : land_fractions[cell] > 0 ? '.' : '~');
    if (cell % COLUMNS == COLUMNS - 1) putchar('\n');
  }
}

int main(void) {
  gridblend_Layout layout = {.columns = COLUMNS, .rows = ROWS, .first_x = 0, .first_y = 28000,
                             .step_x = 1000, .step_y = -2000};
  make_forecast(&layout);

  const char *names[] = {"harbor", "school", "balcony", "farm", "plateau", "valley", "broken",
                         "cabin", "garden"};
  gridblend_Station stations[] = {
    station_at(13, 14, -0.8f), station_at(17, 19, -1.2f), station_at(16, 13, 9.5f),
    station_at(19, 9, -1.4f),  station_at(48, 24, -6.6f), station_at(50, 10, -12.0f),
    station_at(30, 4, -999.0f), station_at(60, 2, 19.0f), station_at(15, 16, 0.6f),
  };
  stations[5].trusted = true;   // The valley's.
  stations[8].on_trial = true;  // The garden's. The other flags were left at zero.

  gridblend_Settings settings = gridblend_default_settings();
  settings.warm_limit = 12;
  settings.cold_limit = 25;
  gridblend_ReportListOrProblem result = gridblend_blend(
    &layout, (gridblend_F32Slice){heights, CELLS}, (gridblend_F32Slice){land_fractions, CELLS},
    (gridblend_StationSlice){stations, sizeof stations / sizeof *stations}, &settings,
    (gridblend_MutableF32Slice){temperatures, CELLS},
    (gridblend_MutableF32Slice){uncertainties, CELLS});

  if (result.kind == gridblend_ReportListOrProblem_failed) {
    gridblend_Text message = gridblend_problem_text(&result.failed);
    fprintf(stderr, "Can't blend: %.*s\n", (int)message.size, message.data);
    gridblend_drop_Text(&message);
    return 1;
  }

  for (size_t i = 0; i < result.ok.size; i++) {
    gridblend_Status status = result.ok.data[i].status;
    gridblend_Str reason = gridblend_status_reason(status);  // It has no zero byte at its end.
    printf("%-8s %6.1f  %s: %.*s\n", names[i], stations[i].temperature,
           gridblend_is_accepted(status) ? "accepted" : "rejected", (int)reason.size, reason.data);
  }
  gridblend_drop_ReportList(&result.ok);

  int valley = 9 * COLUMNS + 50;
  printf("\nThe valley's cell goes from %.1f to %.1f, give or take %.1f.\n", forecast[valley],
         temperatures[valley], uncertainties[valley]);
  print_cooling();
}
