// A bank of pumps that share one demand.
import ./units { Flow }

pub data Bank { demand: Flow }
