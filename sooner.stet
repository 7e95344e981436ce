// Chooses a speed for each of many dependent tasks so that a deadline is met at low cost, and
// traces what each further day saved would cost.

pub module

part project

import graph

import ./solver/network { Network, Row }
