.replace-dialog { overflow-wrap: anywhere }
