// Turns a farm drone's positions and fertilizer flow into applied amounts on the ground.
