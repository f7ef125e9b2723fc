# Solar Unlock Codes

An HTTP service that turns payments into keypad codes for offline solar kits.
