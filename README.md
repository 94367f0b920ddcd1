# Keyboard Layouts And Keycaps

An HTTP catalog of keyboard layouts, and of the keycap kits that cover them.
