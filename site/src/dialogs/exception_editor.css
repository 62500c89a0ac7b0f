.notice { overflow-wrap: anywhere }
