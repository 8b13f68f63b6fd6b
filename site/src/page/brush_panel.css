.well { position: relative; height: 54px; border-radius: 10px; }
.segmented { display: flex; width: 100%; }
.segmented button { flex: 1; }
