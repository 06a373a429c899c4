.form-dialog { width: min(34rem, 100vw - 1.5rem); max-width: none }
