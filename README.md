# gridblend

A library for C that corrects a forecast temperature grid with station readings. See SPEC.md.
