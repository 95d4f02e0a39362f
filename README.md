# perspective

A Stet package for the perspective mapping between two quadrilaterals.
