// Corrects a forecast temperature grid with station readings, by optimal interpolation.

import ./core/settings { Settings }

// Returns settings that suit a grid in degrees Celsius, with cells of a kilometer or a few.
export fn default_settings() -> Settings { Settings {} }
