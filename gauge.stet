// Estimates an electric rickshaw's remaining charge, and says whether it covers the next fare.
