// Finds the connected route through a network that best resembles a noisy trail of positions, and
// breaks it where the trail leaves the known paths.

pub module

import ./src/geometry
import ./src/network

pub type Point = geometry.Point
pub type Link = network.Link
pub type Network = network.Network
pub type NetworkProblem = network.NetworkProblem
