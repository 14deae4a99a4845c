# torchbreaks
A Stet package that schedules a welding torch's service breaks by arc-on time.
