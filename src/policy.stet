// What the administrator chose when starting the gate.
import ./command { HostName }
import ./greylist { Timing }

pub data Policy { hostname: HostName, timing: Timing }
