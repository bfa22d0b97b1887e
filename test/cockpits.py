"""Cockpits for the scripts to start from, in the text that the first version of the page saved."""
import itertools
import json

KESTREL = [
    (16, ["input", "scan"]),
    (16, ["input", "scan", "encoder"]),
    (12, ["input", "scan", "lamp"]),
    (12, ["input", "scan", "lamp"]),
    (16, ["input", "scan", "analog"]),
]


def unwired(panels, limits):
    """A panel is a list of the arguments of `control`, and there's a Kestrel 72 for each lamp limit."""
    ids = itertools.count(1)

    def control(name, kind, positions=4, milliamps=20):
        return dict(
            id=next(ids), name=name, kind=kind, positions=positions, milliamps=milliamps, avoids_grid=False)

    connectors = [
        dict(id=at, name=f"J{at}", pins=[abilities] * size)
        for at, (size, abilities) in enumerate(KESTREL, 1)
    ]
    parts = dict(
        name="My cockpit",
        panels=[
            dict(id=next(ids), name=f"P{at}", controls=[control(*each) for each in mounted])
            for at, mounted in enumerate(panels, 1)
        ],
        boards=[
            dict(id=next(ids), name=f"B{at}", limit=limit, connectors=connectors)
            for at, limit in enumerate(limits, 1)
        ],
        next_id=next(ids),
    )
    return json.dumps(dict(parts=parts, connections=[]), separators=(",", ":"))
