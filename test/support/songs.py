"""The eight songs and their square, written out apart from the page's own."""

# Each song's name in a save, and a throw that sings it: its angle, speed, across and up.
SONGS = {
    "First Flight": ("first_flight", 41, 166, 90, 70),
    "Boing": ("boing", -26, 91, 130, 40),
    "Long Sigh": ("long_sigh", 49, 128, 130, 45),
    "Hiccup": ("hiccup", -47, 120, 95, 50),
    "Downstairs": ("downstairs", 13, 117, 135, 90),
    "Headwind": ("headwind", 28, 77, 70, 45),
    "There and Back": ("there_and_back", -17, 90, 115, 80),
    "Encore": ("encore", -73, 58, 75, 75),
}

# Each awning's ends, in tenths of a meter.
USUAL_SQUARE = [(48, 33, 82, 25), (102, 24, 138, 24), (158, 25, 192, 33), (124, 69, 154, 62), (206, 39, 234, 57)]


def singer(title, moved_by=0):
    song, angle, speed, across, up = SONGS[title]
    listener = {"across": across + moved_by, "up": up}
    return {"song": song, "throw": {"aim": {"angle": angle, "speed": speed}, "listener": listener}}
