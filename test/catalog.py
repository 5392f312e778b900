"""Made-up product records, for the scripts beside this file."""
import random

LANGUAGES = ["en", "fr", "de", "ja", "pt", "no"]
COUNTRIES = ["Norway", "Japan", "Brazil", "New Zealand", "Canada"]
SHADES = ["Ruby", "Coral", "Midnight Plum", "Nude", "Terracotta", "Rosewood", "Peach", "Mocha"]


def words(seed, count):
    rng = random.Random(seed)
    return " ".join(
        "".join(rng.choices("abcdefghijklmnopqrstuvwxyz", k=rng.randint(3, 10)))
        for _ in range(count)
    )


def rows(products, formula=0):
    """Returns 240 rows of about 700 bytes for each product, by their keys."""
    made = {}
    for product in range(products):
        ingredients = words(f"base {product}", 35) + " " + words(f"{product} {formula}", 12)
        for language in LANGUAGES:
            label = words(f"label {product} {language}", 22)
            for country in COUNTRIES:
                for shade in SHADES:
                    key = f"SKU-{len(made):07}"
                    made[key] = (
                        f"sku={key}; shade={shade}; ingredients={ingredients}; "
                        f"language={language}; label={label}; ships to={country}; "
                        "made by Example Cosmetics Ltd, 1 Harbour Road; store below 25 C"
                    )
    return made


def small_products(products, formula=None, key="{product}-{shade}"):
    """Returns 8 rows for each product: 400 bytes of common wording, 240 of its own, and a shade.

    Each formula gives the products other text of their own.
    """
    wording = words("wording", 100)[:400]
    made = []
    for product in range(products):
        own = words(product if formula is None else f"{product} {formula}", 60)[:240]
        for shade in range(8):
            made.append((key.format(product=product, shade=shade), f"{wording}{own}shade {shade}"))
    return made


def as_lines(pairs):
    return "".join(f"{key}\t{row}\n" for key, row in pairs).encode()


def formulas(count, period):
    """Returns rows that vary a few ingredients. One in each period is the standard formula."""
    rng = random.Random(1)
    made = []
    for n in range(count):
        amounts = [
            "standard" if n % period == 0 or rng.random() < 0.8 else f"{rng.randrange(10**5)} mg"
            for _ in range(30)
        ]
        cells = "; ".join(f"ingredient {at}: {amount}" for at, amount in enumerate(amounts))
        made.append((f"{n:06}", f"{cells}; sku {n:06}"))
    return made


def same_wording(products):
    """Returns 240 rows for each product, which all have the same 600 bytes of wording."""
    about = " ".join(map(str, range(1000, 1120)))
    return [
        (
            f"lipstick-{product}-{shade}-{language}-{country}",
            f"{about} Shade: {shade}. Label: {language}. Ships to {country}.",
        )
        for product in range(products)
        for shade in SHADES
        for language in LANGUAGES
        for country in COUNTRIES
    ]


def short_rows(count):
    """Returns rows of about 30 bytes, which differ by a number."""
    return [(f"{n}", f"Velvet Matte Lipstick, shade {n}") for n in range(count)]
