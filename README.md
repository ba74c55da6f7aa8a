# Duty and Standby Pumps

An HTTP service that recommends which water recycling pumps should run. SPEC.md describes it.
