Buy the alloy per 4.1.
Paint it per 4.4.
