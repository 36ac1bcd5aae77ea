// What the monitor knows. There are no ports here.
import ./plan { Plan }

pub data App { plan: Plan }
