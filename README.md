# A Reading Feed That Learns

An HTTP service that sorts a lab's shared paper recommendations by each reader's own marks.
