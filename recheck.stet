// Rechecks the probes of a bed-of-nails fixture whose pads moved in a board revision.

pub module

import ./fixture
import ./outcome
import ./retry
import ./revision

pub type Pad = revision.Pad
pub type Tolerance = revision.Tolerance
pub type Revision = revision.Revision
pub type Changes = revision.Changes
pub type DuplicatePad = revision.DuplicatePad

pub type Fixture = fixture.Fixture
pub type ProbeError = fixture.ProbeError
pub type AffectedProbe = fixture.AffectedProbe

pub type Retry = retry.Retry
pub type Delay = retry.Delay
pub type Count = retry.Count

pub type Fault = outcome.Fault
pub type Outcome = outcome.Outcome
pub type Recheck = outcome.Recheck
