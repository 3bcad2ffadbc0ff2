/* The wheel can bring the baths back into view before the player carries on. */
.pause { overscroll-behavior: auto }
