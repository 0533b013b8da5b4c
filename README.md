# diskcast

A full-screen storage monitor that predicts the first daily peak that won't fit.
