// Decides when to start and stop a fish pond's aerators.

pub module

import ./motor
import ./oxygen

pub type Aerator = motor.Aerator
pub type MinimumTime = motor.MinimumTime
pub type Motor = motor.Motor
pub type MotorState = motor.MotorState
pub type MgPerLiter = oxygen.MgPerLiter
pub type Oxygen = oxygen.Oxygen
pub type Thresholds = oxygen.Thresholds
