# Rickshaw battery gauge
A library for firmware in C. It estimates an electric rickshaw's remaining charge from noisy sensor
readings, and tells the driver whether there's enough for the next fare.
