"""Answers the port in pricing.stet from the older pricing module, which never sees a band."""
from __future__ import annotations

from datetime import date

import pricer
from stet import Band, Labels, Quote, UnusablePrices


def fits_int(number: int) -> bool:
    return -(2**63) <= number < 2**63


class PriceBook:
    def __init__(self, book: pricer.PriceBook):
        self.book = book

    def quote(self, security: str, band: Band) -> Quote:
        try:
            price, haircut = self.book.quote(security)
        except pricer.NoQuote as reason:
            return Quote.unpriced(str(reason))

        if not fits_int(haircut):
            return Quote.unpriced("the haircut has too many digits")
        labels = Labels(**self.book.labels(security))
        if not band.low <= haircut <= band.high:
            return Quote.out_of_band(haircut, labels)
        if not fits_int(price // pricer.CENT):
            return Quote.unpriced("the price has too many digits")
        return Quote.in_band(price, haircut, labels)


def open_book(folder: str, day: date) -> PriceBook:
    try:
        return PriceBook(pricer.PriceBook(folder, day))
    except pricer.PriceFileError as error:
        raise UnusablePrices(str(error)) from error
