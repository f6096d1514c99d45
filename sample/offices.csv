office,full_time_hours
Midtown,40
Harbor,37.5
Riverside,35
