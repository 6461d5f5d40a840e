#!/usr/bin/env python3
"""Loads a large random quarry, and checks the built server's reports against exact arithmetic.

Set SPECIMENS and BEDS to try other sizes.
"""
import os
import random
import time
from collections import Counter, defaultdict
from fractions import Fraction
from math import comb, fsum

from server import ADMIN_TOKEN, call, psql, running_server

SPECIMENS = int(os.environ.get("SPECIMENS", 200_000))
BEDS = int(os.environ.get("BEDS", 200))
SAMPLE_SIZE = 300
RANKS = {"phylum": 12, "class": 30, "family": 80, "genus": 200, "species": 400}


class Quarry:
    """Rows for the database, and the fossils that they stand for."""

    def __init__(self, rng):
        self.taxa, self.ancestors = [], {}
        for rank, count in RANKS.items():
            broader = list(self.ancestors)
            for _ in range(count):
                taxon = len(self.taxa) + 1
                parent = rng.choice(broader) if broader else None
                self.ancestors[taxon] = [parent] + self.ancestors[parent] if parent else []
                self.taxa.append((taxon, f"Taxon {taxon}", rank, parent))

        self.beds = [(bed, f"Bed {bed}", 10 * bed, 10 * bed + 10) for bed in range(1, BEDS + 1)]
        self.slabs, self.specimens = [], []
        self.volumes, self.fossils = Counter(), defaultdict(Counter)
        effort = [rng.random() ** 3 for _ in self.beds]
        for (bed, *_), share in zip(self.beds, effort):
            self.dig(rng, bed, round(SPECIMENS * share / sum(effort)))

    def dig(self, rng, bed, count):
        first_slab = len(self.slabs) + 1
        for slab in range(first_slab, first_slab + 1 + count // 20):
            volume = rng.randint(100, 50_000)
            self.slabs.append((slab, f"Slab {slab}", bed, volume, 1))
            self.volumes[bed] += volume

        names = [None, *self.ancestors]
        weights = [rng.random() ** 8 for _ in names]
        for taxon in rng.choices(names, weights, k=count):
            self.fossils[bed][taxon] += 1
            halves = [taxon]
            if rng.random() < 0.2:  # It has a second half, which may be named less precisely.
                halves.append(rng.choice([None, taxon, *self.ancestors.get(taxon, [])]))
                rng.shuffle(halves)

            ids = [len(self.specimens) + 1 + at for at in range(len(halves))]
            others = ids[::-1] if len(ids) == 2 else [None]
            for half, name, other in zip(ids, halves, others):
                slab = rng.randint(first_slab, len(self.slabs))
                self.specimens.append((half, f"ROM {half}", slab, 1, name, other))

    def fossils_in(self, bed_ids):
        return sum((self.fossils[bed] for bed in bed_ids), Counter())

    def load(self):
        script = []
        for table, rows in [
            ("taxon (id, name, rank, parent_id)", self.taxa),
            ("bed (id, name, base_mm, top_mm)", self.beds),
            ("slab (id, label, bed_id, volume_cm3, logged_by)", self.slabs),
            ("specimen (id, label, slab_id, logged_by, taxon_id, other_half_id)", self.specimens),
        ]:
            script.append(f"copy {table} from stdin with (null 'None');")
            script += ["\t".join(map(str, row)) for row in rows] + ["\\."]
            script.append(f"select setval('{table.split()[0]}_id_seq', {len(rows)});")

        psql("\n".join(script + ["analyze taxon, bed, slab, specimen;"]))


def report(path):
    started = time.monotonic()
    reply = call(ADMIN_TOKEN, "GET", f"/reports/{path}")
    print(f"{path}: {time.monotonic() - started:.2f} s with its parsing")
    return reply


def check_unit(quarry, bed_ids, abundance, diversity):
    assert abundance["bed_ids"] == diversity["bed_ids"] == bed_ids
    named = quarry.fossils_in(bed_ids)
    volume = sum(quarry.volumes[bed] for bed in bed_ids)
    specimens = sum(named.values())
    assert (abundance["specimens"], abundance["volume_cm3"]) == (specimens, volume)
    assert abs(abundance["per_m3"] - Fraction(specimens * 10**6, volume)) <= Fraction(1, 200)

    total = specimens - named.pop(None, 0)
    assert (diversity["identified"], diversity["unidentified"]) == (total, specimens - total)
    ranks = {taxon: rank for taxon, _, rank, _ in quarry.taxa}
    assert diversity["vague"] == sum(named[taxon] for taxon in named if ranks[taxon] != "species")
    members = Counter()
    for taxon, count in named.items():
        members.update(dict.fromkeys(quarry.ancestors[taxon], count))
    assert {row["taxon_id"]: row["specimens"] for row in abundance["taxa"]} == named + members
    assert diversity["observed_species"] == sum(taxon not in members for taxon in named)

    if total < SAMPLE_SIZE:
        assert diversity["expected_species"] is None and diversity["rank"] is None
        return

    samples_that_gain = sum(
        comb(total - members[taxon], SAMPLE_SIZE)
        - comb(total - members[taxon] - count, SAMPLE_SIZE)
        for taxon, count in named.items()
    )
    exact = Fraction(samples_that_gain, comb(total, SAMPLE_SIZE))
    assert abs(diversity["expected_species"] - exact) <= Fraction(1, 20_000) + Fraction(1, 10**8)


def dissimilarity(quarry, lower_ids, upper_ids):
    """Gets the answer by another route than the server's, which matches specimens.

    Scale each unit to 1, and find the largest set of specimens in which no two could be matched.
    By König's theorem, its size is 1 more than the share that the best matching leaves over.
    """
    shares = [Counter(), Counter()]
    for share, bed_ids in zip(shares, [lower_ids, upper_ids]):
        named = quarry.fossils_in(bed_ids)
        del named[None]
        total = sum(named.values())
        for taxon, count in named.items():
            share.update(dict.fromkeys([taxon, *quarry.ancestors[taxon]], Fraction(count, total)))

    # Such a set has all that one unit has in a group, or else the best set in each of its members.
    unmatchable = Counter()
    for taxon, _, _, parent in reversed(quarry.taxa):
        unmatchable[parent] += max(shares[0][taxon], shares[1][taxon], unmatchable[taxon])
    return unmatchable[None] - 1


def by_chance(quarry, lower_ids, upper_ids):
    """Weighs each way that a name could be split, where the server has a closed form.

    Exact fractions would be too slow here, and these floats are good to about 10^-12.
    """
    lower, upper = quarry.fossils_in(lower_ids), quarry.fossils_in(upper_ids)
    del lower[None], upper[None]
    ours, theirs = sum(lower.values()), sum(upper.values())

    def mean_difference(count):
        middle = count * ours // (ours + theirs)
        weights = {middle: 1.0}
        for up in range(middle, min(count, ours)):
            ratio = (ours - up) * (count - up) / ((up + 1) * (theirs - count + up + 1))
            weights[up + 1] = weights[up] * ratio
        for down in range(middle, max(count - theirs, 0), -1):
            ratio = down * (theirs - count + down) / ((ours - down + 1) * (count - down + 1))
            weights[down - 1] = weights[down] * ratio

        return fsum(
            weight * abs(dealt / ours - (count - dealt) / theirs)
            for dealt, weight in weights.items()
        ) / fsum(weights.values())

    return fsum(map(mean_difference, (lower + upper).values())) / 2


def check_change(quarry, change):
    units = change["lower"]["bed_ids"], change["upper"]["bed_ids"]
    assert 0 <= change["dissimilarity"] <= 1
    assert abs(change["dissimilarity"] - dissimilarity(quarry, *units)) <= Fraction(1, 20_000)
    assert abs(change["by_chance"] - by_chance(quarry, *units)) <= 0.00005 + 1e-9
    assert change["beyond_chance"] == max(change["dissimilarity"] - change["by_chance"], 0)


def check_reports(quarry, runs, query):
    abundance = report(f"abundance?{query}")["units"]
    diversity = report(f"diversity?sample_size={SAMPLE_SIZE}&{query}")["units"]
    for unit in zip(runs, abundance, diversity, strict=True):
        check_unit(quarry, *unit)

    ranked = [unit for unit in diversity if unit["rank"] is not None]
    scores = sorted((unit["expected_species"] for unit in ranked), reverse=True)
    assert ranked
    assert all(unit["rank"] == 1 + scores.index(unit["expected_species"]) for unit in ranked)

    changes = report(f"turnover?sample_size={SAMPLE_SIZE}&{query}")["changes"]
    compared = sorted((each["lower"]["bed_ids"], each["upper"]["bed_ids"]) for each in changes)
    assert compared == [(low["bed_ids"], up["bed_ids"]) for low, up in zip(ranked, ranked[1:])]
    order = [(-change["beyond_chance"], change["lower"]["base_mm"]) for change in changes]
    assert order == sorted(order)
    for change in changes:
        check_change(quarry, change)


def check_conflicts(quarry, token):
    """Every pair agrees so far, so the search has to pass them all to find the last."""
    last, *_, other = next(row for row in reversed(quarry.specimens) if row[-1])
    for half, phylum in [(other, 1), (last, 2)]:
        call(token, "PUT", f"/specimens/{half}/identification", {"taxon_id": phylum})

    started = time.monotonic()
    found = call(ADMIN_TOKEN, "GET", "/specimens?conflict=true")["items"]
    print(f"one conflict: {time.monotonic() - started:.2f} s")
    assert [half["id"] for half in found] == [other, last]


def check_server(token):
    quarry = Quarry(random.Random(505))
    quarry.load()

    beds = list(range(1, BEDS + 1))
    check_reports(quarry, [[bed] for bed in beds], "")

    scheme = call(token, "POST", "/schemes", {"name": "All but the top"})["id"]
    merge = {"name": "Most", "bottom_bed_id": 1, "top_bed_id": BEDS - 1}
    call(token, "POST", f"/schemes/{scheme}/merges", merge)
    check_reports(quarry, [beds[:-1], beds[-1:]], f"scheme_id={scheme}")

    scheme = call(token, "POST", "/schemes", {"name": "Two halves"})["id"]
    runs = [beds[: BEDS // 2], beds[BEDS // 2 :]]
    for run in runs:
        merge = {"name": "Half", "bottom_bed_id": run[0], "top_bed_id": run[-1]}
        call(token, "POST", f"/schemes/{scheme}/merges", merge)
    check_reports(quarry, runs, f"scheme_id={scheme}")
    check_conflicts(quarry, token)

    # Writes have to stay quick too, although the database checks its rules on each.
    started = time.monotonic()
    half = call(token, "POST", "/specimens", {"label": "Part", "slab_id": 1})["id"]
    call(token, "POST", "/specimens", {"label": "Counterpart", "slab_id": 1, "other_half_id": half})
    call(token, "PATCH", "/slabs/1", {"volume_cm3": 77})
    call(token, "DELETE", f"/specimens/{half}")
    print(f"four writes: {time.monotonic() - started:.2f} s")


with running_server(["collector", "specialist", "researcher"]) as token:
    check_server(token)
