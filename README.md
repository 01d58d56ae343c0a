# Stitcher

An HTTP service that joins the dumps of trucks' circular recorders into stretches of history.
