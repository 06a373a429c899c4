.earlier-region { overflow-wrap: anywhere }
