button.primary { justify-self: start; }
